.departures { display: grid; grid-template-columns: repeat(auto-fill, minmax(15rem, 1fr)); gap: 0.6rem; overflow: visible; border: 0; box-shadow: none }

.departures :global([role="tab"]) {
  display: grid;
  grid-template-columns: auto minmax(0, 1fr) auto;
  gap: 0.7rem;
  height: auto;
  padding: 0.6rem 0.8rem;
  border: 1px solid var(--rule);
  border-radius: 0.7rem;
  box-shadow: none;
  color: var(--foreground);
  font-weight: normal;
  text-align: start;
}

.departures :global([aria-selected="true"]) {
  border-color: var(--primary);
  background: color-mix(in srgb, var(--primary) 8%, transparent);
  box-shadow: 0 0 0 1px var(--primary);
}

.departures small { overflow: hidden; text-overflow: ellipsis }
.score { text-align: end }
.score strong { font-size: 1.2rem; line-height: 1.1 }

.chosen { display: grid; grid-template-columns: minmax(0, 1fr); gap: 1rem; margin: 0; padding: 0 }
