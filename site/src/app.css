.app {
  background: var(--paper);
  display: grid;
  grid-template-rows: auto minmax(0, 1fr);
  height: 100dvh;
}

main {
  display: flex;
  flex-direction: column;
  min-width: 0;
  min-height: 0;
}
