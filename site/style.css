@import "stet/look";

@palette { color: #c4402c; gray: warm }

:root {
  scrollbar-gutter: stable;
  --radius: 10px;
  --font-heading: "Iowan Old Style", "Palatino Linotype", Palatino, Georgia, serif;
  --paper: #faf4e8;
  --card-paper: #fffdf7;
  --rule: #e2d6bf;
  --ink: #33291f;
  --faint-ink: #6f6151;
  --frayed: #b3301c;
  --held: #276b38;
  --past-paper: #efdfbd;
  --past-ink: #6b4a22;
}

html, body, .page { background: var(--paper); color: var(--ink); }

.page { max-width: 96rem; margin-inline: auto; padding: 0 1.5rem 1rem; outline: none; }

.page > header {
  display: flex;
  flex-wrap: wrap;
  align-items: center;
  gap: 0.25rem 1.75rem;
  padding-block: 0.8rem;
}

h2, h3 { margin: 0; font-family: var(--font-heading); }

dialog.confirm h2 { margin-bottom: 1rem; }

h1 {
  display: flex;
  align-items: center;
  gap: 0.5rem;
  margin: 0;
  font-size: 1.75rem;
  font-style: italic;
}

h1 img { width: 2rem; }

.extras { display: flex; margin-inline-start: auto; }

.page [role="tablist"] { margin: 0; border: 0; box-shadow: none; }

/* The picture is as large as it can be without running off the bottom of the window. */
.grove {
  display: grid;
  grid-template: "frame desk" / minmax(0, max(34rem, (100dvh - 5.75rem) * 1.25)) 23rem;
  justify-content: center;
  align-items: start;
  gap: 1.5rem;
  margin: 0;
  padding: 0;
}

.frame { grid-area: frame; position: sticky; top: 1rem; }
.frame .zoomable-frame { border-radius: 18px; }
.frame.past .zoomable-frame { box-shadow: 0 0 0 4px var(--past-ink); }

.past-mark {
  position: absolute;
  top: 0.6rem;
  left: 0.6rem;
  margin: 0;
  padding: 0.15rem 0.7rem;
  border-radius: 1rem;
  background: var(--past-ink);
  color: var(--card-paper);
  font: italic 700 1rem var(--font-heading);
  pointer-events: none;
}

@media (max-width: 56rem) {
  .page { padding-inline: 0.75rem; }
  .grove { grid-template: "frame" "desk" / minmax(0, 1fr); gap: 0.75rem; }
  .frame { position: relative; top: 0; margin-inline: -0.75rem; }
  .frame .zoomable-frame { border-radius: 0; }
}

@media (max-width: 34rem) {
  .page > header { gap: 0 0.75rem; padding-block: 0.4rem; }
  h1 { font-size: 1.35rem; }
  h1 img { display: none; }
  .extras button { padding-inline: 0.55rem; }
}
