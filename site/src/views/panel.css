aside {
  display: flex;
  flex-direction: column;
  min-width: 0;
  min-height: 0;
  border-left: 1px solid var(--rule);
  background: var(--card);
}

.panel-body {
  position: relative;
  display: grid;
  grid-template-columns: minmax(0, 1fr);
  grid-auto-rows: max-content;
  flex: 1;
  gap: 1.1rem;
  margin: 0;
  padding: 1rem 1.25rem 2rem;
  overflow-y: auto;
}

.panel-tabs { flex: none; padding: 0.4rem 1.25rem 0 }

@media (width < 960px) {
  aside { min-height: 60dvh; border-top: 1px solid var(--rule); border-left: 0 }

  /* The page scrolls here, and the schedule's scale has to stick to the top of that. */
  .panel-body { overflow-y: visible }
}

@media (width < 360px) {
  .panel-tabs { justify-content: space-between; gap: 0; padding-inline: 0.75rem }
}
