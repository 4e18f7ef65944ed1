.toolbar {
  display: flex;
  flex-wrap: wrap;
  justify-content: space-between;
  gap: 0.5rem 1rem;
  padding: 0.75rem 1.25rem 0;
}

small {
  color: var(--backward-text);
  font-variant-numeric: tabular-nums;
}

@media (width < 600px) {
  .toolbar { padding-inline: 0.75rem }
  .segmented { display: flex; width: 100% }
  .segmented button { flex: auto; padding-inline: 0.4rem }
}

@media (width < 360px) {
  .segmented { flex-wrap: wrap }
}
