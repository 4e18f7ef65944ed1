.app {
  background: var(--paper);
  display: grid;
  grid-template: auto minmax(0, 1fr) / minmax(0, 1fr) clamp(23rem, 33vw, 32rem);
  height: 100dvh;
}

main {
  display: flex;
  flex-direction: column;
  min-width: 0;
  min-height: 0;
}
