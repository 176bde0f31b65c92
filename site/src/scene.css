svg { display: block; width: 100%; user-select: none; }
svg :global(.dusk) { transition: opacity 1.8s; }

.knots, .thread { pointer-events: none; }
.thread.draft { opacity: 1; stroke-width: 2.4; }
.thread.fraying { opacity: 0.9; stroke-dasharray: 2 7; }

@media (prefers-reduced-motion: no-preference) {
  .leaving {
    animation: blow-away 3.4s ease-in both;
    transform-box: fill-box;
    transform-origin: center;
    pointer-events: none;
  }
}

@keyframes blow-away {
  0%, 90% { opacity: 1; }
  12% { rotate: 5deg; }
  28% { rotate: -6deg; translate: 0 0; }
  55% { rotate: 50deg; translate: 130px -40px; }
  100% { rotate: 150deg; translate: 900px -520px; }
}
