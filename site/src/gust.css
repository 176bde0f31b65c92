@media (prefers-reduced-motion: no-preference) {
  .streak { animation: sweep 2.2s ease-in-out both; pointer-events: none; }
}

@keyframes sweep {
  to { translate: 1400px -50px; }
}
