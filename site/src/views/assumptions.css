p, h3, h4, ul, li { margin: 0 }
b { font-weight: 600 }

.tally {
  display: grid;
  grid-template-columns: 1fr auto;
  align-items: center;
  gap: 0.4rem 0.75rem;
}

.tally p { grid-column: 1 / -1; color: var(--muted-foreground) }
progress { width: 100% }

section, ul { display: grid; grid-template-columns: minmax(0, 1fr); gap: 0.5rem }
ul { padding: 0; list-style: none }
h3, h4 { font: inherit; overflow-wrap: anywhere }
h3 { color: var(--muted-foreground) }

.assumption {
  display: grid;
  gap: 0.4rem;
  padding: 0.65rem 0.75rem 0.4rem;
  border: 1px solid var(--rule);
  border-radius: var(--radius);
  background: var(--paper);
}

.assumption.current { border-color: var(--backward) }
.assumption.agreed { background: color-mix(in srgb, var(--agreed) 8%, var(--card)) }
.assumption.refused { padding-bottom: 0.75rem }

.title, .answers, .ruled-out, .strength {
  display: flex;
  align-items: center;
  justify-content: space-between;
  gap: 0.5rem;
}

.strength, .risk {
  color: var(--muted-foreground);
  font-size: 0.86rem;
  overflow-wrap: anywhere;
}

.strength { flex: none; gap: 0.3rem }
.ruled-out span { overflow-wrap: anywhere }
.ruled-out button { flex: none }

textarea {
  min-height: 0;
  border-color: var(--rule);
  font-family: var(--font-heading);
  font-size: 1.05rem;
  resize: none;
}
