.sheet {
  container-type: size;
  display: grid;
  flex: 1;
  min-height: 0;
  overflow: auto;
}

/* The cells are as large as will fit, down to a size that can still be hit. Then the sheet scrolls. */
.matrix {
  --names: 11rem;
  --head: 6.5rem;
  --rail: 5.5rem;
  --room: min(100cqw - var(--names) - var(--rail) - 1rem, 100cqh - var(--head) - 2.5rem);
  --cell: clamp(22px, round(down, var(--room) / var(--count), 1px), 52px);
  --side: calc(var(--cell) * var(--count));
  display: grid;
  grid-template: var(--head) var(--side) 2.25rem / var(--names) var(--side) var(--rail);
  margin: auto;
  font-size: 0.85rem;
}

.corner, .column-names, .row-names {
  position: sticky;
  background: var(--paper);
}

.corner {
  inset: 0 auto auto 0;
  z-index: 3;
  display: grid;
  align-content: end;
  justify-items: end;
  padding: 0 0.6rem 0.4rem 0;
  color: var(--muted-foreground);
  font-family: var(--font-heading);
  font-style: italic;
}

.column-names { top: 0; z-index: 2; grid-column: span 2 }
.row-names { left: 0; z-index: 1 }
.board-frame { isolation: isolate }
.stages { position: relative }

.column-name, .row-name, .stage {
  position: absolute;
  transition: translate var(--slide), height var(--slide);
}

.column-name {
  bottom: 0;
  translate: calc((var(--place) + 0.5) * var(--cell));
}

.column-name span {
  position: absolute;
  bottom: 0;
  max-width: calc(var(--head) * 1.12);
  transform-origin: 0 50%;
  rotate: -52deg;
}

.row-name {
  display: flex;
  align-items: center;
  justify-content: end;
  gap: 0.4rem;
  width: 100%;
  height: var(--cell);
  min-height: 0;
  font: inherit;
  padding-inline: 0.5rem;
  translate: 0 calc(var(--place) * var(--cell));
}

.row-name span, .column-name span {
  overflow: hidden;
  text-overflow: ellipsis;
  white-space: nowrap;
}

.row-name.current, .column-name.current { color: var(--forward); font-weight: 700 }

.row-name small {
  flex: none;
  width: 1.1rem;
  color: var(--muted-foreground);
  font-variant-numeric: tabular-nums;
  text-align: end;
}

.stage {
  display: flex;
  align-items: center;
  gap: 0.45rem;
  height: calc(var(--span) * var(--cell));
  padding: 3px 0 3px 0.4rem;
  color: var(--muted-foreground);
  white-space: nowrap;
  translate: 0 calc(var(--place) * var(--cell));
}

.stage::before {
  content: "";
  align-self: stretch;
  width: 6px;
  border: 1.5px solid;
  border-left: 0;
  border-radius: 0 4px 4px 0;
  opacity: 0.6;
}

.add { place-self: center end; color: var(--muted-foreground) }

.no-tasks {
  display: grid;
  place-content: center;
  justify-items: center;
  gap: 0.75rem;
  padding: 2rem;
  text-align: center;
}

.no-tasks h2 { margin: 0; font-family: var(--font-heading); font-size: 1.8rem }
.no-tasks p { margin: 0; color: var(--muted-foreground) }

@media (width < 960px) {
  .sheet { container-type: inline-size; flex: none; max-height: 85dvh }
  .matrix { --room: calc(100cqw - var(--names) - var(--rail) - 1rem) }
}

@media (width < 600px) {
  .matrix { --names: 8.25rem; --rail: 4.75rem; font-size: 0.8rem }
  .corner { font-size: 0.75rem }
  .row-name { gap: 0.2rem; padding-inline: 0.25rem }
}
