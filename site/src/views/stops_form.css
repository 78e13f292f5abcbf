.stops { display: grid; grid-template-columns: minmax(0, 1fr); gap: 0.6rem }
.stops:empty { display: none }

.stops > :global(li) {
  align-items: start;
  gap: 0.2rem;
  padding: 0.7rem 0.7rem 0.7rem 0.2rem;
  border: 1px solid var(--rule);
  border-radius: 0.7rem;
  background: var(--sheet);
}

/* A drive's mark has the line under its field, and the field's neighbor stays beside that. */
.entry { grid-auto-flow: dense }
.check {
  --tint: color-mix(in srgb, var(--margin) 22%, var(--sheet));
  position: relative;
  display: flex;
  align-items: center;
  justify-content: space-between;
  gap: 0.5rem;
  padding: 0.4rem 0.6rem;
  border-radius: 0.5rem;
  background: var(--tint);
  font-size: 0.87rem;
}

.check::before { content: ""; position: absolute; bottom: 100%; left: 1rem; border: 0.45rem solid transparent; border-block-end-color: var(--tint) }
.check button { flex: none; background: var(--sheet) }

.days { display: flex; align-items: center; gap: 0.2rem; font-size: 0.87rem }
.days span { margin-inline-end: 0.3rem; font-weight: 500; white-space: nowrap }
.days button { flex: 1; min-width: 0; min-height: 1.9rem; padding: 0; font-size: 0.8rem }
.days button[aria-pressed="true"] { background: var(--missed); color: var(--sheet); text-decoration: line-through }

.total { align-self: end; text-align: end }
.total strong { font-size: 1.25rem }
