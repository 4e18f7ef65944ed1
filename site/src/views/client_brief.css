.brief { width: min(46rem, 100vw - 1rem); max-width: none }
.buttons { display: flex; justify-content: end; gap: 0.5rem }
article { margin: 0; padding: 0 clamp(0rem, 2vw, 1.25rem) 1rem; overflow-wrap: anywhere }
p, h2, dd { margin: 0 }
h2 { font-size: 1.9rem }
.summary { margin-top: 0.25rem; color: var(--muted-foreground); font-size: 1.05rem }

h3 {
  margin: 1.5rem 0 0.75rem;
  padding-bottom: 0.35rem;
  border-bottom: 1px solid var(--rule);
  font-size: 1.25rem;
}

ol, ul { margin: 0; padding-left: 1.5rem }
li { margin-bottom: 0.9rem; break-inside: avoid }
.schedule-lines li { margin-bottom: 0.25rem }
.heading { display: flex; align-items: baseline; justify-content: space-between; gap: 1rem }
.badge { flex: none }
.wording { font-family: var(--font-heading); font-size: 1.15rem; white-space: pre-line }

dl {
  display: grid;
  grid-template-columns: auto 1fr;
  gap: 0.6rem 1.5rem;
  margin: 0.75rem 0 0;
}

dt { color: inherit; font-size: inherit; font-weight: 600 }

@media print {
  .brief { width: auto }
  .buttons { display: none }
}
