.album { width: 44rem; max-width: calc(100vw - 1.5rem); }

header { display: flex; align-items: center; gap: 0.5rem; }
h2 { flex: 1; font-size: 1.4rem; }

.backups { display: flex; flex-wrap: wrap; align-items: center; gap: 0.5rem; margin-block: 0.75rem; }
.backups p { flex: 1 1 17rem; margin: 0; color: var(--faint-ink); }

@media (max-width: 34rem) {
  .backups { display: grid; }
}

.name { display: flex; align-items: center; gap: 0.5rem; font-weight: 700; letter-spacing: 0.08em; }
.name button { width: auto; letter-spacing: inherit; text-decoration: underline dotted #a1846b; text-underline-offset: 3px; }

.no-past { margin-block: 0.75rem; color: var(--faint-ink); }

.records { display: flex; gap: 0.5rem; margin-block: 0.75rem 0.5rem; }

.record {
  display: grid;
  flex: 1;
  gap: 0;
  padding: 0.55rem 0.8rem;
  border-radius: 12px;
  background: var(--past-paper);
  color: var(--ink);
  text-align: center;
}

.record:hover { background: #e8d2a4; }
.record small { color: var(--past-ink); }
.record b { font: 700 1.2rem var(--font-heading); }

.look-back { width: 100%; }

@media (max-width: 34rem) {
  .records { display: grid; gap: 4px; }
  .record { grid-template-columns: 1fr auto; align-items: center; padding-block: 0.35rem; text-align: start; }
  .record b { grid-area: 1 / 2 / 3; font-size: 1.05rem; }
}
