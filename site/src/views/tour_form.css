h2 { overflow-wrap: anywhere }
section { gap: 0.6rem }
.fields { margin: 0; padding: 0.3rem 0 0 }

/* The form stays beside the season, so that each change can be watched. */
@media (width >= 76rem) {
  section { position: sticky; top: 0.75rem; max-height: calc(100dvh - 1.5rem); overflow-y: auto; scrollbar-width: thin }
}
