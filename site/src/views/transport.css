.transport { display: flex; flex-wrap: wrap; align-items: center; justify-content: center; gap: 0.75rem }
.clock { min-width: 7.5ch; font-size: 1.625rem; font-weight: 600; font-variant-numeric: tabular-nums; text-align: end }
.play { min-width: 6.25rem }
select { width: auto }

@media (width < 44rem) {
  .transport { gap: 0.5rem }
  .clock { font-size: 1.375rem }
}
