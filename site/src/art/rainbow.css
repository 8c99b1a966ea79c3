.chalk {
  stroke: white;
  stroke-width: 2.5;
  stroke-dasharray: 7 9;
  stroke-linecap: round;
  opacity: 0.85;
}

.band {
  stroke-linecap: round;
  stroke-dasharray: 1 2;
}

@media (prefers-reduced-motion: no-preference) {
  .band { animation: brush 900ms ease-in-out backwards }
}

@keyframes brush {
  from { stroke-dashoffset: 1.05 }
}
