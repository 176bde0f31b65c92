.kite-card {
  position: absolute;
  bottom: 0.75rem;
  left: 0.75rem;
  max-width: calc(100% - 9rem);
  padding: 0.7rem 3.2rem 0.7rem 1rem;
  border-radius: 12px;
  background: var(--card-paper);
  box-shadow: 0 2px 12px #0003;
}

p { margin: 0; }

.chain { display: flex; flex-wrap: wrap; align-items: center; gap: 0.3rem; font-size: 1.05rem; }

/* Each knot is a bead on a thread. */
.pair {
  padding: 0.2rem 1.2rem;
  background:
    radial-gradient(closest-side circle, #ffd98a 96%, transparent),
    linear-gradient(#7b5f48 0 0) center / 100% 2px no-repeat;
  font-size: 0.75rem;
  font-weight: 700;
  line-height: 1.4rem;
}

.details { color: var(--faint-ink); }

button { position: absolute; top: 0.4rem; right: 0.4rem; }

@media (max-width: 56rem) {
  .kite-card { position: relative; inset: 0; max-width: none; margin: 0.6rem 0.75rem 0; }
}
