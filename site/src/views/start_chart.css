.explorer { display: grid; grid-template-rows: auto 1fr; gap: 0.3rem }
h3 { font-size: 1rem }

.chart { position: relative; min-height: 7.5rem; margin-block-start: 1.3rem; border-block: 1px dashed var(--rule); border-block-end: 1px solid var(--muted-foreground) }
.ceiling { position: absolute; inset-inline-end: 0; color: var(--muted-foreground); font-size: 0.75rem }
svg { position: absolute; width: 100%; height: 100%; shape-rendering: crispEdges }

.served { --color: color-mix(in srgb, var(--offered) 62%, var(--sheet)) }
.displaced { --color: color-mix(in srgb, var(--missed) 45%, var(--sheet)) }
rect { fill: var(--color) }

.marker { position: absolute; inset-block: 0; width: 2px; margin-left: -1px; background: var(--primary) }
.handle {
  position: absolute;
  top: 0;
  padding: 0.15rem 0.6rem;
  border-radius: 1rem;
  background: var(--primary);
  box-shadow: 0 1px 4px #0005;
  color: var(--primary-foreground);
  font-size: 0.85rem;
  font-weight: 600;
  white-space: nowrap;
}
.handle :global(.clock) { color: inherit }

/* The slider can't be seen, and covers the chart. It's wider by its thumb, so that the two line up. */
input { position: absolute; inset: -1.3rem -20px 0; width: calc(100% + 40px); max-width: none; height: calc(100% + 1.3rem); margin: 0; opacity: 0; cursor: ew-resize; appearance: none }
input::-webkit-slider-thumb { width: 40px; height: 9rem; appearance: none }
input::-moz-range-thumb { width: 40px; height: 9rem; border: 0 }
.chart:has(input:focus-visible) .handle { outline: 2px solid var(--ring); outline-offset: 2px }

.key { display: flex; flex-wrap: wrap; gap: 0.2rem 1rem; color: var(--muted-foreground); font-size: 0.82rem }
.key i { display: inline-block; width: 0.75rem; height: 0.75rem; margin-inline-end: 0.35rem; border-radius: 2px; background: var(--color); vertical-align: -1px }
