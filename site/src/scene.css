svg { display: block; width: 100%; user-select: none; }
svg :global(.dusk) { transition: opacity 1.8s; }

.knots, .thread { pointer-events: none; }
.thread.draft { opacity: 1; stroke-width: 2.4; }
.thread.fraying { opacity: 0.9; stroke-dasharray: 2 7; }
