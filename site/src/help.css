.help { width: 34rem; }

h2 { margin-bottom: 0.75rem; font-size: 1.4rem; outline: none; }
svg { width: 100%; border-radius: 12px; background: #dcedc6; }
li + li { margin-top: 0.5rem; }
