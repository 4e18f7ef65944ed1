/* Its height is fixed, so that the grid doesn't change size under the pointer. */
.caption {
  display: flex;
  align-items: center;
  justify-content: space-between;
  gap: 1.5rem;
  height: 3.25rem;
  padding-inline: 1.25rem;
  color: var(--muted-foreground);
}

p {
  max-height: 2lh;
  margin: 0;
  overflow: hidden;
}

b { color: var(--foreground); font-weight: 600 }

.legend {
  display: flex;
  gap: 0.9rem;
  margin: 0;
  padding: 0;
  font-size: 0.85rem;
  list-style: none;
}

.legend li {
  display: flex;
  align-items: center;
  gap: 0.35rem;
  margin: 0;
  white-space: nowrap;
}

@media (width < 600px) {
  .caption { flex-direction: column; align-items: start; gap: 0; height: 5.5rem; padding: 0.5rem 0.75rem 0.75rem }
}
