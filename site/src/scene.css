svg { display: block; width: 100%; user-select: none; }

.knots, .thread { pointer-events: none; }
.thread.draft { opacity: 1; stroke-width: 2.4; }
.thread.fraying { opacity: 0.9; stroke-dasharray: 2 7; }
.thread.lit { opacity: 1; stroke-width: 2; }
.thread.holding { stroke-width: 5; }
.thread.dimmed:not(.draft) { opacity: 0.08; }

.kite { cursor: pointer; outline: none; transition: opacity 0.25s; }
.kite.dimmed { opacity: 0.3; }

.kite:hover, .kite[aria-pressed="true"] {
  filter: drop-shadow(0 0 5px white) drop-shadow(0 0 3px white);
}

.kite:focus-visible { opacity: 1; outline: 3px solid var(--ring); }

@media (prefers-reduced-motion: no-preference) {
  .leaving {
    animation: blow-away 3.4s ease-in both;
    transform-box: fill-box;
    transform-origin: center;
    pointer-events: none;
  }
}

@keyframes blow-away {
  0%, 90% { opacity: 1; }
  12% { rotate: 5deg; }
  28% { rotate: -6deg; translate: 0 0; }
  55% { rotate: 50deg; translate: 130px -40px; }
  100% { rotate: 150deg; translate: 900px -520px; }
}
