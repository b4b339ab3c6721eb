.weeks :global(th), .weeks :global(th *) { white-space: normal }
.row-name { overflow-wrap: anywhere; white-space: pre-wrap }
p, details { font-size: 0.8125rem; font-weight: 400 }
details { margin: 0; padding: 0; border: 0 }
summary { padding: 0; color: var(--muted-foreground); font-weight: 400 }
ol { padding: 0; list-style: none }
.wait { display: inline-grid; justify-items: end; gap: 0.125rem }
.day { display: inline-block; width: auto; margin-inline: -0.375rem; padding: 0.25rem 0.375rem; border-radius: 6px }
.day .seconds { text-decoration: underline dotted var(--muted-foreground); text-underline-offset: 0.2em }
.day:hover { background: var(--rule) }

@media (width < 40rem) {
  .wait { display: inline-flex; align-items: center; gap: 0.5rem }
}
