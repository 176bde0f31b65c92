.past-desk { grid-area: desk; display: grid; grid-template-columns: minmax(0, 1fr); gap: 0.9rem; }

p { margin: 0; }

.controls {
  display: grid;
  gap: 0.5rem;
  padding: 0.75rem;
  border-radius: 14px;
  background: var(--past-paper);
}

header { display: flex; flex-wrap: wrap; align-items: center; justify-content: space-between; gap: 0.5rem; }
header b { display: flex; align-items: center; gap: 0.4rem; font: italic 700 1.1rem var(--font-heading); }

input { width: 100%; height: 2rem; margin: 0; }

.steps { display: flex; gap: 4px; }
.steps button { flex: 1; padding-inline: 0.4rem; background: var(--card-paper); }

.caught { display: flex; align-items: center; gap: 0.75rem; }
.caught p { flex: 1; }

section section { display: grid; gap: 0.5rem; padding-top: 0.8rem; border-top: 1px solid var(--rule); }
h3 { font-size: 1.05rem; }

.calm, small { color: var(--faint-ink); }

.winds { display: grid; gap: 0.5rem; margin: 0; padding: 0; list-style: none; }
.winds li { margin: 0; }
