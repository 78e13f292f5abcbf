.heading { display: flex; flex-wrap: wrap; align-items: center; justify-content: space-between; gap: 0.6rem 1.5rem }

.departures { display: grid; grid-template-columns: repeat(auto-fill, minmax(15rem, 1fr)); gap: 0.6rem; overflow: visible; border: 0; box-shadow: none }

.departures :global([role="tab"]) {
  display: grid;
  grid-template-columns: auto minmax(0, 1fr) auto;
  gap: 0.45rem 0.7rem;
  height: auto;
  padding: 0.6rem 0.8rem;
  border: 1px solid var(--rule);
  border-radius: 0.7rem;
  box-shadow: none;
  color: var(--foreground);
  font-weight: normal;
  text-align: start;
}

.departures :global([aria-selected="true"]) {
  border-color: var(--primary);
  background: color-mix(in srgb, var(--primary) 8%, transparent);
  box-shadow: 0 0 0 1px var(--primary);
}

.departures small { overflow: hidden; text-overflow: ellipsis }
.score { text-align: end }
.score strong { font-size: 1.2rem; line-height: 1.1 }
.strip { display: flex; grid-column: 1 / -1; gap: 2px; height: 0.45rem }
.strip i { flex: 1; border-radius: 2px; background: var(--rule) }
.strip .is-offered { background: var(--offered) }

.chosen { display: grid; grid-template-columns: minmax(0, 1fr); gap: 1rem; margin: 0; padding: 0 }

.what-if { display: grid; gap: 1rem 2rem; padding: 0.9rem 1.1rem; border-radius: 0.7rem; background: color-mix(in srgb, var(--paper) 60%, var(--sheet)) }

/* Its height is steady, so that the page doesn't jump under the pointer as the shifts change. */
@media (width >= 48rem) {
  .what-if { grid-template-columns: minmax(0, 1fr) 20rem; min-height: 15.6rem }
}
