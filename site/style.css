@import "stet/look";

@palette { color: #f2b544; gray: cool }

:root {
  --font-size: 14px;
  --spacing: 3.5px;
  --radius: 8px;

  --panel: #171c27;
  --well: #0e121a;
  --rule: #2a3242;
  --yours: #f2b544;
  --unchanged: #8fb4e3;
}

body, main.dark { background: var(--well) }
h1, h2, h3, p, ul, ol, dl, dd { margin: 0 }

h2 {
  color: var(--muted-foreground);
  font-size: 0.75rem;
  font-weight: 600;
  letter-spacing: 0.07em;
  text-transform: uppercase;
}

.panel {
  min-width: 0;
  padding: 0.875rem;
  border: 1px solid var(--rule);
  border-radius: 12px;
  background: var(--panel);
}

.segmented > button[aria-pressed="true"] { background: var(--yours); color: var(--well) }
