/* The lines are four hours apart, and stand under the ruler's ticks. */
.day {
  position: relative;
  height: 1.7rem;
  background: linear-gradient(90deg, transparent calc(50% - 1px), var(--rule) 0 50%, transparent 0) 0 / 25% 100%;
}

.stretch { position: absolute; inset-block: 0 }
.stretch.in-port { border-radius: 5px 0 0 5px }
.stretch.margin { border-radius: 0 5px 5px 0 }
.stretch.tour { inset-block: 18%; border-radius: 3px }
.stretch.ferry { inset-block: 39% }

.in-port { background: var(--sea) }
.ferry { background: var(--ferry) }
.margin { background: repeating-linear-gradient(135deg, var(--margin) 0 2px, color-mix(in srgb, var(--margin) 25%, transparent) 0 5px) }
.tour { border: 1.5px solid var(--missed); background: color-mix(in srgb, var(--missed) 14%, transparent) }
.is-offered .tour { border-color: var(--offered); background: var(--offered) }

.legend { display: flex; flex-wrap: wrap; gap: 0.2rem 1rem; margin: 0; padding: 0; color: var(--muted-foreground); font-size: 0.82rem }
.legend li { display: flex; align-items: center; gap: 0.35rem; margin: 0 }
.swatch { width: 1.1rem; height: 0.75rem; border-radius: 2px }
.swatch.ferry { height: 0.35rem }
