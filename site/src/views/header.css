header {
  grid-column: 1 / -1;
  display: flex;
  align-items: center;
  gap: 0.75rem;
  padding: 0.5rem 1.25rem;
  border-bottom: 1px solid var(--rule);
  background: var(--card);
}

h1 {
  margin: 0;
  font-size: 1.2rem;
  white-space: nowrap;
}

.logo { flex: none; width: 1.6rem; fill: var(--forward) }
.logo rect { fill: var(--backward) }

.actions {
  display: flex;
  align-items: center;
  gap: 0.25rem;
  margin-left: auto;
}

input { flex: 0 1 22rem; min-width: 0; font-size: 1.05rem; text-overflow: ellipsis }

@media (width < 960px) {
  header { flex-wrap: wrap; gap: 0.25rem 0.6rem; padding-inline: 0.75rem }
  input { flex: 1 1 7rem; width: 0 }
  .actions { justify-content: end; width: 100% }
}

@media (width < 600px) {
  h1 { font-size: 1.05rem }
  .actions { justify-content: space-between; gap: 0 }
}
