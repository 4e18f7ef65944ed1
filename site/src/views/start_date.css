.start, label { display: flex; flex-wrap: wrap; align-items: center; gap: 0.25rem 0.6rem }
input { width: auto }
small { color: var(--muted-foreground) }
p { width: 100%; margin: 0; color: var(--backward-text); font-size: 0.86rem }
