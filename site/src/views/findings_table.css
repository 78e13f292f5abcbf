.tools { display: flex; flex-wrap: wrap; align-items: center; justify-content: space-between; gap: 0.6rem 1.5rem }

.findings :global(.day-cell) { width: 40%; min-width: 13.5rem; padding-inline: 0 }

.result { min-width: clamp(10rem, 15.5vw, 14.5rem); overflow-wrap: anywhere; padding-block: 0.2rem }
.result strong { display: flex; align-items: center; gap: 0.3rem }
.result[data-outcome="offered"] strong { color: var(--offered) }
.result[data-outcome="rescuable"] strong { color: var(--rescue) }
.result[data-outcome="out_of_reach"] strong { color: var(--missed) }
.result[data-outcome="not_running"] strong { color: var(--muted-foreground) }

h3 { font-size: 1rem }
h3 small { font-weight: normal }
.ship-name { justify-self: start; font-weight: 700 }

/* On a phone each row is a card, whose parts need no labels. "Sort by" takes the headings' place. */
@media (width <= 48rem) {
  .findings :global(thead .ruler) { display: none }
  .findings :global(tbody tr) { display: grid; grid-template-columns: minmax(0, 1fr); gap: 0.3rem }
  .findings :global(td)::before { display: none }
  .findings :global(:is(td, .day-cell)) { display: block; width: auto; min-width: 0 }
}
