.stops { display: grid; grid-template-columns: minmax(0, 1fr); gap: 0.6rem }
.stops:empty { display: none }

.stops > :global(li) {
  align-items: start;
  gap: 0.2rem;
  padding: 0.7rem 0.7rem 0.7rem 0.2rem;
  border: 1px solid var(--rule);
  border-radius: 0.7rem;
  background: var(--sheet);
}

.days { display: flex; align-items: center; gap: 0.2rem; font-size: 0.87rem }
.days span { margin-inline-end: 0.3rem; font-weight: 500; white-space: nowrap }
.days button { flex: 1; min-width: 0; min-height: 1.9rem; padding: 0; font-size: 0.8rem }
.days button[aria-pressed="true"] { background: var(--missed); color: var(--sheet); text-decoration: line-through }

.total { align-self: end; text-align: end }
.total strong { font-size: 1.25rem }
