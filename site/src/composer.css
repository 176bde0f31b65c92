.composer { display: grid; gap: 0.5rem; }

input {
  width: 100%;
  height: 3rem;
  background: var(--card-paper);
  font-size: 1.5rem;
  font-weight: 700;
  letter-spacing: 0.3em;
  text-align: center;
}

input::placeholder { font: italic 400 1.1rem var(--font-heading); letter-spacing: normal; }

.rack { display: grid; grid-template-columns: repeat(9, minmax(0, 1fr)); gap: 4px; }

.tile {
  display: grid;
  place-content: center;
  height: 2.9rem;
  min-width: 0;
  border: 1px solid #c9ad7c;
  border-radius: 8px;
  background: #ffeec4;
  box-shadow: 0 3px 0 #c9ad7c;
  font-size: 1.3rem;
  font-weight: 700;
  touch-action: manipulation;
  transition: translate 0.1s, box-shadow 0.1s, background 0.1s;
}

.tile:hover { background: #ffe4a0; }

.tile[aria-pressed="true"] {
  translate: 0 3px;
  border-style: dashed;
  background: none;
  box-shadow: none;
  color: #9a8a72;
}

.tools { display: flex; justify-content: space-between; }
.tools button { color: var(--faint-ink); }

/* It keeps its height, so that the button below doesn't jump at each letter. */
#verdict { min-height: 3lh; color: var(--faint-ink); }
#verdict b { color: var(--held); font-weight: 600; }

.primary { width: 100%; height: 2.6rem; font-size: 1rem; }
