.outcome { font-size: 0.85rem }
.bids { display: grid; gap: 2px; padding: 0; list-style: none }

li {
  display: grid;
  grid-template-columns: 1.125rem 1fr 2.75rem;
  align-items: center;
  gap: 0 0.375rem;
  min-height: 3.6rem;
  align-content: center;
  padding: 0.2rem 0.5rem;
  border: 1px solid transparent;
  border-radius: var(--radius);
}

.winner { border-color: var(--yours); background: rgb(242 181 68 / 0.1) }
.letter, .absent { grid-row: span 2 }
.letter { font-weight: 700 }
.absent { color: var(--muted-foreground); font-size: 0.8rem; font-style: italic }
.total { font-variant-numeric: tabular-nums; text-align: end; white-space: nowrap }

.bar { display: flex; height: 0.5rem; overflow: hidden; border-radius: 4px; background: var(--well) }
.bar span { background: currentColor }
.parts { grid-column: span 2; display: flex; flex-wrap: wrap; gap: 0 0.625rem; font-size: 0.72rem; line-height: 1.3 }

.cost-travel { color: #9fd0ff }
.cost-stops { color: #7fdcb0 }
.cost-crowding { color: #ff9b92 }
.cost-grouping { color: #d2b0ff }
