@import "stet/look";

@palette { color: #23507a; gray: warm }

:root {
  --font-size: 14px;
  --font-heading: "Iowan Old Style", Charter, "Bitstream Charter", Georgia, serif;
  --paper: light-dark(#faf7f0, #161310);
  --rule: light-dark(#e4ded0, #37322c);
  --forward: light-dark(#23507a, #8ab6e2);
  --backward: light-dark(#e0452b, #ff7d63);
  --backward-text: light-dark(#b8301a, #ff9580);
  --agreed: light-dark(#1d7d4d, #5ccb8f);
  --slide: 700ms cubic-bezier(0.65, 0, 0.25, 1); /* The brush waits as long, in aim.stet. */
}

@media (prefers-reduced-motion: reduce) {
  :root { --slide: 0s }
}

/* Each loop has a color, which it keeps everywhere on the page. */
[data-hue="0"] { --hue: light-dark(#96660a, #e5b653) }
[data-hue="1"] { --hue: light-dark(#0d757d, #5cc5cc) }
[data-hue="2"] { --hue: light-dark(#7a4db3, #bd9cf0) }
[data-hue="3"] { --hue: light-dark(#a83c78, #ee92c3) }

/* A link's size shows its strength, and its color shows which way it points. */
.dot {
  display: inline-grid;
  place-items: center;
  flex: none;
  width: calc(var(--cell, 1.25rem) * var(--size));
  aspect-ratio: 1;
  border-radius: 50%;
  background: var(--forward);
  color: var(--paper);
  transition: background-color var(--slide), width 150ms, rotate 300ms;
}

.dot.weak { --size: 0.3 }
.dot.medium { --size: 0.52 }
.dot.strong { --size: 0.76 }
.dot.backward { background: var(--backward); border-radius: 12% }
.dot.backward[data-answer="agreed"] { background: var(--agreed); rotate: 45deg }
.dot[data-answer="refused"] { outline: 1.5px solid var(--foreground); outline-offset: 1.5px }

.loop-tag {
  margin-right: 0.25rem;
  padding: 0.1rem 0.45rem;
  border-radius: 4px;
  background: var(--hue);
  color: var(--paper);
  font-size: 0.86rem;
  font-weight: 600;
}

/* Toasts go over the grid's margin, so that they don't hide the list that they're about. */
.toasts { --toasts-inset: auto auto 3.5rem 1rem }

/* A field that reads as plain text until it's pointed at. */
input.quiet:not(:hover, :focus) {
  border-color: transparent;
  background: none;
  box-shadow: none;
}
