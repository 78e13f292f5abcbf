header {
  /* The last stripe is the sea, which the picture stands on. */
  background:
    linear-gradient(#17788c, #17788c) bottom / 100% 14px no-repeat,
    linear-gradient(100deg, #0a3641, #0d5362 60%, #14697a);
  color: #fdf6e6;
}

header > div { display: flex; align-items: end; justify-content: space-between; gap: 2rem }
hgroup { display: grid; gap: 0.25rem; max-width: 38rem; padding-block: 1.2rem 1.9rem }
h1 { margin: 0; color: inherit; font-size: clamp(1.6rem, 4vw, 2.3rem); line-height: 1.1 }
p { margin: 0; color: #cfe6e8 }
.port { color: #f6c667; font-size: 0.8rem; font-weight: 600; letter-spacing: 0.1em; text-transform: uppercase }

svg { flex: none; width: 560px; height: 150px; clip-path: inset(0 0 14px) }
.smoke, .road, .portholes { fill: none; stroke-linecap: round; stroke-width: 2 }
.smoke { stroke: #cfe6e8; opacity: 0.5 }
.road { stroke: #f3e3bb; stroke-dasharray: 4 5 }
.portholes { stroke: #0d5362; stroke-dasharray: 0 7; stroke-width: 3 }

@media (prefers-reduced-motion: no-preference) {
  .shuttle { animation: cross 7s ease-in-out 4 alternate }
}

@keyframes cross { to { translate: 54px } }

@media (width < 66rem) { svg { display: none } }
@media print { header { display: none } }
