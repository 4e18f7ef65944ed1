/* The half above the diagonal, where links point backward, is faintly red. */
.board {
  position: relative;
  cursor: crosshair;
  user-select: none;
  width: var(--side);
  height: var(--side);
  background:
    linear-gradient(var(--rule) 1px, transparent 0) 0 0 / var(--cell) var(--cell),
    linear-gradient(90deg, var(--rule) 1px, transparent 0) 0 0 / var(--cell) var(--cell),
    linear-gradient(45deg, transparent 50%, color-mix(in srgb, var(--backward) 5%, transparent) 0),
    var(--card);
  box-shadow: 1px 1px 0 var(--rule), 0 6px 24px -8px #0003;
}

.cell, .box {
  position: absolute;
  width: calc(var(--span, 1) * var(--cell) + 1px);
  height: calc(var(--span, 1) * var(--cell) + 1px);
  translate: calc(var(--column) * var(--cell)) calc(var(--row) * var(--cell));
  transition: translate var(--slide), width var(--slide), height var(--slide);
  pointer-events: none;
}

.cell {
  display: grid;
  place-items: center;
  transition: translate var(--slide);
}

.band {
  position: absolute;
  background: color-mix(in srgb, var(--forward) 8%, transparent);
  pointer-events: none;
}

.band.across { inset: calc(var(--row) * var(--cell)) 0 auto; height: var(--cell) }
.band.down { inset: 0 auto 0 calc(var(--column) * var(--cell)); width: var(--cell) }

/* The margin keeps the cursor clear of the names, which stay put as the sheet scrolls. */
.cursor {
  z-index: 1;
  outline: 2px solid var(--foreground);
  outline-offset: -1px;
  scroll-margin: var(--head) 0 0 var(--names);
  transition: none;
}

.wet { background: color-mix(in srgb, var(--forward) 15%, var(--card)) }

.diagonal {
  background: var(--hue, light-dark(#6f6b62, #99938a));
  color: var(--paper);
  font-size: calc(var(--cell) * 0.2 + 6px);
  font-variant-numeric: tabular-nums;
  font-weight: 600;
}

.box {
  border-radius: 2px;
  outline: 2px solid var(--hue);
  outline-offset: -1px;
  background: color-mix(in srgb, var(--hue) 13%, transparent);
  animation: appear var(--slide);
}

/* No link lies above a box or to its right, so its name can go there without hiding one. */
.box span {
  position: absolute;
  right: 0;
  bottom: 100%;
  padding: 0 0.25rem;
  border-radius: 4px 4px 0 0;
  background: var(--hue);
  color: var(--paper);
  font-size: 0.72rem;
  font-weight: 600;
  white-space: nowrap;
}

.box.topmost span { inset: 0 auto auto 100%; border-radius: 0 4px 4px 0 }

@keyframes appear {
  from, 60% { opacity: 0 }
}
