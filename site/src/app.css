.app {
  background: var(--paper);
  display: grid;
  grid-template: auto minmax(0, 1fr) / minmax(0, 1fr) clamp(23rem, 33vw, 32rem);
  height: 100dvh;
}

main {
  display: flex;
  flex-direction: column;
  min-width: 0;
  min-height: 0;
}

.alert { margin: 0.75rem 1.25rem 0 }

/* On a narrow screen the panel goes under the grid, and the whole page scrolls. */
@media (width < 960px) {
  .app { display: block; height: auto; min-height: 100dvh }
}
