.rescue { display: flex; flex-wrap: wrap; align-items: center; gap: 0.5rem; width: auto }
.rescue :global(label) { display: flex; align-items: center; gap: 0.5rem; font-size: 0.87rem; white-space: nowrap }
.rescue :global(.input) { width: 6.5rem }
