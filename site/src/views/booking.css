/* It overhangs the text's line, so that the chart's rows grow no taller. */
.book { flex: none; align-self: center; margin: -0.4rem 0 -0.4rem -0.4rem; color: var(--muted-foreground) }
.book.met { color: var(--forward) }
.book.missed { color: var(--backward-text) }

.booking { width: min(22rem, 100vw - 2rem) }
h2 { margin: 0; overflow-wrap: anywhere }
.clear { margin-inline-end: auto }
