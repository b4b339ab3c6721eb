section { display: grid; gap: 0.5rem }

.method {
  display: flex;
  align-items: center;
  justify-content: start;
  gap: 0.625rem;
  padding: 0.45rem 0.625rem;
  border: 1px solid var(--rule);
  border-radius: var(--radius);
  text-align: start;
}

.method:hover { border-color: var(--muted-foreground) }
.method[aria-pressed="true"] { border-color: var(--yours); background: rgb(242 181 68 / 0.12) }
.method small { display: block; color: var(--muted-foreground); font-size: 0.75rem }

.car { display: grid; grid-template-columns: 1.5rem 1fr auto; gap: 0.125rem 0.375rem }

.letter {
  grid-row: span 2;
  display: grid;
  place-items: center;
  border-radius: 6px;
  background: #2b3448;
  font-size: 1rem;
  font-weight: 700;
}

.withdrawn .letter { background: #5c2a2e }
.facts { grid-column: span 2; display: flex; align-items: center; justify-content: space-between; height: 1.375rem }
.doing { color: var(--muted-foreground); font-size: 0.78rem; line-height: 1; font-variant-numeric: tabular-nums }
select { flex: none; width: auto; height: 1.375rem; min-height: 0; padding-block: 0; font-size: 0.75rem }
.segmented { display: flex; width: 100% }
.segmented button { flex: auto; padding-inline: 0.25rem }
.send { align-self: center; padding-inline: 0.375rem }
.last { grid-column: 2 / -1; color: var(--yours); font-size: 0.78rem }
