.exceptions { margin: 0; padding: 0; font-size: 0.87rem }
.exceptions li { display: grid; grid-template-columns: 6rem minmax(0, 1fr) auto; align-items: center; gap: 0.5rem; margin: 0; padding-block: 0.1rem; border-block-start: 1px solid var(--rule) }
