form {
  display: grid;
  grid-template-columns: minmax(0, 1fr) auto;
  align-items: start;
  gap: 0.5rem;
}

form p { grid-column: 1 / -1; color: var(--backward-text) }
p { margin: 0 }
form button { align-self: stretch; height: auto; max-height: 2.6rem }
textarea { min-height: 0; max-height: 12lh; resize: none }

.task {
  display: flex;
  align-items: center;
  flex: 1;
  flex-wrap: wrap;
  gap: 0 0.4rem;
  min-width: 0;
}

.task small {
  flex: none;
  width: 1.2rem;
  color: var(--muted-foreground);
  text-align: end;
}

.task input { flex: 1; min-width: 0 }
.task input.days { flex: none; width: 3.9rem; text-align: end }
.task p { width: 100%; padding-block: 0.25rem; color: var(--backward-text); font-size: 0.86rem }
.days-heading { margin: 0 2.9rem -0.8rem 0; font-size: 0.86rem; text-align: end }

.task-list { gap: 0.25rem }
.task-list > :global(li) { padding-block: 0.15rem }
