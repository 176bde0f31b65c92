/* On a phone, a kite is flown a long way down the page. */
.notices {
  position: sticky;
  top: 0;
  z-index: 2;
  max-height: 50dvh;
  overflow-y: auto;
  background: var(--paper);
}

.alert { display: flex; flex-wrap: wrap; align-items: center; gap: 0.5rem; margin: 0 0 0.5rem; }
.alert > p { flex: 1 1 14rem; margin: 0; }
.alert > small { flex-basis: 100%; max-height: 3lh; overflow-y: auto; }
