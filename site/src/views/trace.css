.trace {
  position: absolute;
  inset: 0.5px;
  width: 100%;
  height: 100%;
  pointer-events: none;
}

polygon {
  fill: color-mix(in srgb, var(--backward) 14%, transparent);
  stroke: var(--backward);
  stroke-width: 2.5px;
  stroke-dasharray: 7 5;
  stroke-linejoin: round;
  vector-effect: non-scaling-stroke;
}

@media (prefers-reduced-motion: no-preference) {
  polygon { animation: flow 500ms linear 12 }
}

@keyframes flow {
  to { stroke-dashoffset: -12 }
}
