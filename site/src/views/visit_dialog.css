/* It hangs from the top, so that its fields stay put as an exception changes what's under them. */
.visit { display: grid; grid-template-columns: minmax(0, 1fr); gap: 1rem; width: min(44rem, 100% - 1rem); max-width: none; margin-block-start: 1rem; background: var(--sheet) }
.visit > * { margin: 0 }
.heading { display: flex; align-items: start; justify-content: space-between; gap: 1rem }

.ruling { --tone: var(--missed); display: grid; gap: 0.4rem; padding: 0.7rem 1rem; border-radius: 0.6rem; background: color-mix(in srgb, var(--tone) 9%, transparent) }
.ruling.is-offered { --tone: var(--offered) }
.ruling p > strong { color: var(--tone) }

.way { display: grid; grid-template-columns: 8.5rem minmax(0, 1fr); align-items: center; gap: 0.2rem 0.7rem }
.way button { background: var(--sheet) }
.way span { color: var(--offered) }
.way .loses { color: var(--missed) }

.timetable { overflow-y: visible }
.timetable :global(td) { height: auto; padding-block: 0.3rem }
.timetable :global(tr) { height: auto }

.event { display: flex; align-items: center; gap: 0.6rem }
.event::before { content: ""; flex: none; width: 0.65rem; height: 0.65rem; border-radius: 50%; background: var(--dot, var(--muted-foreground)) }
.event[data-leg="ferry"] { --dot: var(--ferry) }
.event[data-leg="tour"] { --dot: var(--offered) }
.event[data-leg="deadline"] { --dot: var(--margin); font-weight: 600 }
.event.problem { --dot: var(--missed); color: var(--missed); font-weight: 600 }

.when { display: flex; column-gap: 2rem }

@media (width < 40rem) {
  .visit { padding: 1rem }

  /* A shift's gains and losses go under its button, where they fit on one line. */
  .way { margin-block-start: 0.3rem }
  .way span { grid-column: 1 / -1 }
  .when { flex-direction: column; font-size: 0.85rem; line-height: 1.3 }
}
