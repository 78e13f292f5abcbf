@import "stet/look";

@palette { color: #0d6b7a; gray: neutral }

:root {
  --font-size: 15px;
  --font-heading: "Iowan Old Style", "Palatino Linotype", Palatino, Georgia, "Liberation Serif", serif;
  --paper: light-dark(#f6f1e7, #11191b);
  --sheet: light-dark(#fffefb, #1a2427);
  --row-background: var(--sheet);
  --rule: light-dark(#e4dccb, #2e3c40);

  /* Each of these means one thing, wherever it's drawn. */
  --sea: light-dark(#d8ebf0, #1f3c45);
  --ferry: light-dark(#2f7fa8, #6db6dc);
  --margin: light-dark(#e3a72f, #c8932b);
  --offered: light-dark(#1c7a58, #55c79b);
  --rescue: light-dark(#935f00, #ecbb5a);
  --missed: light-dark(#b8452f, #f0907b);
  --ship-clock: light-dark(#6b3fa0, #c9a8f2);
}

html, body { background: var(--paper) }

.page-width { width: min(100% - 2.5rem, 90rem); margin-inline: auto }

.panel {
  display: grid;
  grid-template-columns: minmax(0, 1fr);
  gap: 1rem;
  padding: 1.25rem;
  border: 1px solid var(--rule);
  border-radius: 0.9rem;
  background: var(--sheet);
}

.panel h2 { font-family: var(--font-heading); font-size: 1.45rem }
.panel :is(h2, h3, p) { margin: 0 }

.clock { white-space: nowrap; font-variant-numeric: tabular-nums }
.clock.ship { color: var(--ship-clock) }
.tick { display: grid; color: var(--muted-foreground); font-size: 0.8rem; line-height: 1.15; text-align: center; white-space: nowrap }
.tick.ship { padding-block-start: 0.2rem; color: var(--ship-clock) }
.tick small { font-size: 0.68rem }

/* A departure's letter. */
.letter {
  display: inline-grid;
  flex: none;
  place-items: center;
  width: 1.9rem;
  height: 1.9rem;
  border-radius: 50%;
  background: var(--primary);
  color: var(--primary-foreground);
  font-weight: 700;
}

/* A table's cell with a second, quieter line. */
.two-lines { display: grid; line-height: 1.35 }
.two-lines small { color: var(--muted-foreground) }
.two-lines .own-start { color: var(--primary-text); font-weight: 600 }

@media (width < 40rem) {
  .page-width { width: calc(100% - 1.25rem) }
  .panel { padding: 0.9rem }
}

/* The form's parts. An entry is one stop, vehicle or departure. */
.part { display: grid; grid-template-columns: minmax(0, 1fr); gap: 0.8rem }
.entry { display: grid; flex: 1; grid-template-columns: repeat(2, minmax(0, 1fr)); gap: 0.55rem 0.7rem; min-width: 0 }
.entry > .whole { grid-column: 1 / -1 }
.entry > .title { display: flex; grid-column: 1 / -1; align-items: center; gap: 0.5rem }
.entry > .title > input { flex: 1; min-width: 0; font-weight: 600 }
.entry > .title > .hint { flex: 1 }
.entry label { align-content: start; row-gap: 0.15rem; font-size: 0.87rem }
:is(.entry, .exception) .note { color: var(--rescue); font-size: inherit; font-weight: 600 }
.boxed { padding: 0.7rem; border: 1px solid var(--rule); border-radius: 0.7rem; background: var(--sheet) }
.unit { flex: none; color: var(--muted-foreground); font-size: 0.8rem; font-weight: normal; white-space: nowrap }
.hint { color: var(--muted-foreground); font-size: 0.87rem }
.part input:invalid { color: var(--missed) }

@media print {
  :root { --font-size: 12px; --paper: #fff; --sheet: #fff }
  .page-width { width: auto }

  /* No focus ring is printed. A field's is a shadow, and any other is an outline. */
  *, ::before, ::after { outline: none !important }
  input, select, .input { box-shadow: none !important }
}
