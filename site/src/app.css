.app {
  background: var(--paper);
  display: grid;
  height: 100dvh;
}

main {
  display: flex;
  flex-direction: column;
  min-width: 0;
  min-height: 0;
}
