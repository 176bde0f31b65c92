@media (prefers-reduced-motion: no-preference) {
  .sail { animation: flutter 2.9s ease-in-out infinite alternate; }
}

@keyframes flutter {
  from { rotate: -5deg; }
  to { rotate: 5deg; }
}
