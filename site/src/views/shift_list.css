.shifts { display: grid; align-content: start; gap: 0.3rem }
h3 { font-size: 1rem }
.link { justify-self: start; font-size: 0.87rem }

.shift { display: grid; grid-template-columns: 1.15fr 1fr auto; align-items: center; gap: 0.5rem; padding-block: 0.3rem }
.shift + .shift { padding-block-start: 0.5rem; border-block-start: 1px solid var(--rule) }
.gain { color: var(--offered) }
.effect .loss { color: var(--missed) }
