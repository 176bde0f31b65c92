section { display: grid; gap: 0.5rem; padding-top: 0.8rem; border-top: 1px solid var(--rule); }

h3 { font-size: 1.05rem; }

.nights {
  display: grid;
  grid-template-columns: 1.5fr repeat(7, minmax(0, 1fr));
  gap: 4px;
  margin-bottom: 0.3rem;
}

.night {
  position: relative;
  display: grid;
  place-content: center;
  min-width: 0;
  padding-block: 0.3rem 0.45rem;
  border-radius: 10px;
  background: #e6e7f0;
  color: #2a2d5a;
  text-align: center;
}

.night small { color: inherit; font-size: 0.72rem; }
.night b { font: 700 1.4rem/1.1 var(--font-heading); }
.night.harmful { background: #f8ddd2; color: var(--frayed); }
.night[aria-pressed="true"] { background: #2a2d5a; color: #fff6d8; }

.toll {
  position: absolute;
  bottom: -0.55rem;
  left: 50%;
  translate: -50%;
  padding-inline: 0.35rem;
  border-radius: 1rem;
  background: var(--frayed);
  color: white;
  font-size: 0.7rem;
  font-weight: 700;
  line-height: 1rem;
}

#night { margin: 0; min-height: 2lh; color: var(--faint-ink); }
#proviso { margin: 0; font-style: italic; }

.risks { display: grid; gap: 0.15rem; margin: 0; padding: 0; list-style: none; }
.risks li { display: flex; align-items: center; gap: 0.4rem; margin: 0; }
.fate { flex: 1 0 auto; }
.lifeline { color: var(--faint-ink); text-align: end; }
.lifeline.caught { color: var(--held); font-weight: 700; }

.fate button {
  display: inline;
  width: auto;
  font-weight: 700;
  text-decoration: underline dotted #a1846b;
  text-underline-offset: 3px;
}
