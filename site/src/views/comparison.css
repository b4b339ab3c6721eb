.comparison { width: min(80rem, 100% - 1rem); max-width: none; margin-top: 1rem; max-height: calc(100dvh - 2rem); padding: 0 1rem 1rem; scroll-padding-top: 7rem }
.content { display: grid; grid-template-columns: minmax(0, 1fr); gap: 0.75rem; outline: none }
.heading { display: grid; grid-template-columns: 1fr auto auto; align-items: center; gap: 0.75rem }

/* She can leave from anywhere in a long table. */
.heading { position: sticky; top: 0; z-index: 5; margin-inline: -0.75rem; padding: 0.75rem; background: var(--popover) }

/* The sentence takes the place of the progress, and the table stays where it is. */
.outcome { display: grid; align-items: center; min-height: 2rem }
.outcome > * { grid-area: 1 / 1 }
.fewest { font-size: 1.125rem; font-weight: 600; overflow-wrap: anywhere }
.progress { display: flex; flex-wrap: wrap; align-items: center; gap: 0.5rem; font-variant-numeric: tabular-nums }
progress { flex: 1 1 10rem; max-width: 24rem }

@media (width < 44rem) {
  .heading { grid-template-columns: 1fr auto }
  .heading :global(select) { grid-area: 2 / 1 / auto / -1 }
}
