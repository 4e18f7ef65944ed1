p { width: 100%; margin: 0; color: var(--backward-text); font-size: 0.86rem }
