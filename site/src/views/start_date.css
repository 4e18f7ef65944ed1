.start, label { display: flex; flex-wrap: wrap; align-items: center; gap: 0.25rem 0.6rem }
.date { width: auto }
small { color: var(--muted-foreground) }
