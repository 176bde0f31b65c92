.desk {
  grid-area: desk;
  display: grid;
  grid-template-columns: minmax(0, 1fr);
  gap: 0.9rem;
  outline: none;
}

h2 { font-size: 1.4rem; }

.note {
  display: flex;
  align-items: center;
  gap: 1rem;
  padding: 1rem;
  border: 1px solid var(--rule);
  border-radius: 14px;
  background: var(--card-paper);
}

.note p { flex: 1; margin: 0; }
.note strong { display: block; font: 700 1.2rem var(--font-heading); }

#news {
  margin: 0;
  padding: 0.45rem 0.75rem;
  border-radius: 10px;
  background: #e6e7f0;
  color: #2a2d5a;
}

.returning { display: flex; flex-wrap: wrap; align-items: center; gap: 0.5rem; }
.returning p { flex: auto; margin: 0; color: var(--faint-ink); }

.practice { display: flex; flex-wrap: wrap; gap: 4px; }
.practice button { flex: auto; padding-inline: 0.5rem; }
