p, h3, ol, ul, li { margin: 0 }
ol, ul { padding: 0; list-style: none }
.finish { font-size: 1.3rem }

.key, .scale, .when, .checks { color: var(--muted-foreground); font-size: 0.86rem }
.key { display: flex; flex-wrap: wrap; gap: 0.25rem 1rem }
.key li { display: flex; align-items: center }
.key :is(.bar, .spare) { width: 1rem }
.key i:last-of-type { margin-right: 0.4rem }

/* Each label has a column of its own, so it wraps before it can touch the next. */
.scale {
  position: sticky;
  top: -1rem;
  z-index: 1;
  display: grid;
  grid-template-columns: repeat(var(--columns), minmax(0, 1fr));
  padding-top: 0.4rem;
  border-bottom: 1px solid var(--muted-foreground);
  background: var(--card);
  font-size: 0.8rem;
}

.scale span { padding: 0 2px 2px 3px; border-left: 1px solid; overflow-wrap: anywhere }

.timed {
  display: flex;
  flex-wrap: wrap;
  align-items: baseline;
  justify-content: space-between;
  gap: 0.15rem 0.75rem;
  padding-block: 0.45rem;
  border-bottom: 1px solid var(--rule);
  overflow-wrap: anywhere;
}

.timed.critical :is(.name, .remark) { color: var(--foreground); font-weight: 700 }
.heading { display: flex; align-items: baseline }
.loop-tag { white-space: nowrap }
.checks { color: var(--backward-text) }

.track {
  position: relative;
  width: 100%;
  height: 1.1rem;
  background: linear-gradient(to right, var(--rule) 1px, transparent 0) 0 0 / calc(100% / var(--columns));
}

.track i { position: absolute; inset-block: 0; margin-block: auto }

/* A day of a long project is far less than a pixel, but its bar still has to show. */
.track .bar { left: min(var(--from), 100% - 4px); width: max(var(--to) - var(--from), 4px) }
.track .spare { left: var(--to); width: var(--spare) }
.track .check { left: var(--to); translate: -50% }

/* A critical bar is thick and solid, and any other is thin and hollow. */
.bar { height: 0.6rem; border: 1.5px solid var(--forward); border-radius: 2px; background: var(--card) }
.bar.critical { height: 0.9rem; background: var(--forward); forced-color-adjust: none }
.spare { height: 0; border-top: 2px dotted var(--muted-foreground) }

.check {
  width: 0.6rem;
  height: 0.6rem;
  outline: 1.5px solid var(--card);
  background: var(--backward);
  rotate: 45deg;
  forced-color-adjust: none;
}

@media (width < 960px) {
  .scale { top: 0 }
}
