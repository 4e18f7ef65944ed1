.help { width: min(36rem, 100vw - 2rem); max-width: none }
h2 { outline: none }
ol { display: grid; gap: 0.5rem; padding-left: 1.25rem }
