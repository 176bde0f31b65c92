.album { width: 44rem; max-width: calc(100vw - 1.5rem); }

header { display: flex; align-items: center; gap: 0.5rem; }
h2 { flex: 1; font-size: 1.4rem; }

.backups { display: flex; flex-wrap: wrap; align-items: center; gap: 0.5rem; margin-block: 0.75rem; }
.backups p { flex: 1 1 17rem; margin: 0; color: var(--faint-ink); }

@media (max-width: 34rem) {
  .backups { display: grid; }
}

.name { display: flex; align-items: center; gap: 0.5rem; font-weight: 700; letter-spacing: 0.08em; }
.name button { width: auto; letter-spacing: inherit; text-decoration: underline dotted #a1846b; text-underline-offset: 3px; }

.no-past { margin-block: 0.75rem; color: var(--faint-ink); }
.look-back { margin-block: 0.75rem 0; }
