.folder { display: grid; grid-template-columns: minmax(0, 1fr); gap: 1rem; align-items: start }
.hand-in { gap: 0.7rem }
.gaps { display: grid; gap: 0.3rem; margin: 0; padding-inline-start: 1.1rem; list-style: disc }
.gaps button { height: auto; text-align: start; vertical-align: top; white-space: normal }

article.panel { gap: 1.8rem; padding: clamp(0.9rem, 3.5vw, 3rem); overflow-wrap: anywhere }
header { display: grid; gap: 0.2rem; padding-block-end: 1rem; border-block-end: 3px double var(--rule) }
.panel header h2 { font-size: 2rem }
.form-name { display: flex; flex-wrap: wrap; justify-content: space-between; gap: 0.5rem; color: var(--primary-text); font-size: 0.8rem; font-weight: 600; letter-spacing: 0.08em; text-transform: uppercase }

/* A total that's too wide for its share of the line takes more, or else the next line. */
.stats { display: flex; flex-wrap: wrap }
.stats > div { flex: 1 1 8rem; min-width: max-content; padding-block-start: 0; border: 0 }

.itinerary { margin: 0; padding: 0 }
.itinerary li { position: relative; margin: 0 0 0 0.4rem; padding: 0 0 0.8rem 1.2rem; border-inline-start: 2px dashed var(--rule) }
.itinerary li:last-child { padding-block-end: 0; border-color: transparent }
.itinerary li::before { content: ""; position: absolute; top: 0.25rem; left: calc(-0.4rem - 1px); width: 0.8rem; height: 0.8rem; border: 3px solid var(--primary); border-radius: 50%; background: var(--sheet) }

footer { display: grid; gap: 3rem; break-inside: avoid }
.signature { display: grid; grid-template-columns: 2fr 1fr; gap: 2rem; color: var(--muted-foreground); font-size: 0.85rem }
.signature span { border-block-start: 1px solid }

@media screen and (width >= 76rem) {
  .folder { grid-template-columns: minmax(0, 1fr) 22rem }
  .hand-in { position: sticky; top: 0.75rem; order: 1 }
}

@media print {
  .hand-in { display: none }
  .folder, article.panel { display: block; padding: 0; border: 0; background: none }
  article.panel > :global(*) { margin-block-end: 1.5rem }
}
