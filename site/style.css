@import "stet/look";

@palette { color: #f2b544; gray: cool }

:root {
  --font-size: 14px;
  --spacing: 3.5px;
  --radius: 8px;

  --panel: #171c27;
  --well: #0e121a;
  --rule: #2a3242;
  --yours: #f2b544;
  --unchanged: #8fb4e3;
}

body, main.dark { background: var(--well) }
h1, h2, h3, p, ul, ol, dl, dd { margin: 0 }

h2 {
  color: var(--muted-foreground);
  font-size: 0.75rem;
  font-weight: 600;
  letter-spacing: 0.07em;
  text-transform: uppercase;
}

/* A question may quote a plan's name, which has to keep its spelling. */
dialog.confirm h2 { color: inherit; font-size: 1rem; letter-spacing: 0; text-transform: none; overflow-wrap: anywhere }

.panel {
  min-width: 0;
  padding: 0.875rem;
  border: 1px solid var(--rule);
  border-radius: 12px;
  background: var(--panel);
}

.segmented > button[aria-pressed="true"] { background: var(--yours); color: var(--well) }

.panel :is(table, thead, tr, th, td) { background: var(--panel) }
[role="tabpanel"] { margin-top: 0.75rem }

/* A row of a list that can be clicked, with a time, a description and a figure. */
.entry {
  display: grid;
  grid-template-columns: auto 1fr auto;
  align-items: baseline;
  gap: 0.625rem;
  width: 100%;
  padding: 0.25rem 0.5rem;
  border-radius: 6px;
  font-size: 0.8125rem;
  font-variant-numeric: tabular-nums;
  text-align: start;
}

.entry:hover, .entry[aria-current="true"] { background: var(--rule) }
.entry small { display: block; color: var(--muted-foreground) }
