main { padding-block-end: 3rem }

.top-bar { display: flex; flex-wrap: wrap; align-items: center; justify-content: space-between; gap: 0.5rem; margin-block: 0.7rem }

/* This shows only where it shares the bar's line, so that nothing moves when it goes. */
.example { margin: 0 }
@media (width < 70rem) { .example { display: none } }

.screen { margin: 0; padding: 0 }

.desk { display: grid; grid-template-columns: minmax(0, 1fr); gap: 1rem; align-items: start }

@media (width >= 76rem) {
  .desk { grid-template-columns: clamp(24rem, 29vw, 26rem) minmax(0, 1fr) }
}
.alert { margin-block-end: 0.7rem }

@media print {
  .top-bar { display: none }
}
