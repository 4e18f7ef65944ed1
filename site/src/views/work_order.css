p, ol, ul, li, h3 { margin: 0 }
.work-order, ul { padding: 0; list-style: none }

/* A line runs down the side, with a stop for each stage. */
.work-stage {
  position: relative;
  margin-left: 5px;
  padding: 0 0 1.1rem 1.1rem;
  border-left: 2px solid var(--rule);
}

.work-stage:last-child { border-color: transparent }

.work-stage::before {
  content: "";
  position: absolute;
  top: 0;
  left: -7px;
  width: 12px;
  height: 12px;
  border-radius: 50%;
  background: var(--forward);
}

h3 { margin-bottom: 0.6rem; font-size: 1.05rem; line-height: 12px }
ul { display: flex; flex-wrap: wrap; gap: 0.4rem }

ul > .step, .loop {
  padding: 0.3rem 0.65rem;
  border: 1px solid var(--hue, var(--rule));
  border-radius: var(--radius);
  background: var(--paper);
}

.loop {
  width: 100%;
  padding-block: 0.55rem;
  background: color-mix(in srgb, var(--hue) 7%, var(--card));
}

.loop ol { margin-top: 0.35rem; padding-left: 1.6rem }
.loop .step { padding-block: 0.1rem }
.loop .step::marker { color: var(--hue); font-weight: 600 }
.step { overflow-wrap: anywhere }
small { margin-left: 0.25rem; color: var(--backward-text); font-size: 0.86rem }
small.check { color: var(--forward) }
