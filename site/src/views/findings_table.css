.tools { display: flex; flex-wrap: wrap; align-items: center; justify-content: space-between; gap: 0.6rem 1.5rem }

.findings :global(.day-cell) { width: 42%; min-width: 14rem; padding-inline: 0 }

.result { min-width: 14.5rem; padding-block: 0.2rem }
.result strong { display: flex; align-items: center; gap: 0.3rem }
.result[data-outcome="offered"] strong { color: var(--offered) }
.result[data-outcome="rescuable"] strong { color: var(--rescue) }
.result[data-outcome="out_of_reach"] strong { color: var(--missed) }

h3 { font-size: 1rem }
h3 small { font-weight: normal }
.ship-name { justify-self: start; font-weight: 700 }
