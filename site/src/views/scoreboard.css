.scoreboard {
  container-type: inline-size;
  margin: 0 1.5%;
  padding: 0.375rem 0.75rem;
  border-radius: 10px;
  background: rgb(14 18 26 / 0.82);
}

.side-yours h2 { color: var(--yours) }
.side-unchanged h2 { color: var(--unchanged) }
dl { display: grid; grid-template-columns: 1.4fr 1.1fr 1fr; gap: 0 0.25rem }
dl div { display: flex; flex-direction: column-reverse; justify-content: start }
dt { color: #b4bccb; font-size: min(0.72rem, 5.2cqi); white-space: nowrap }

/* The margin keeps the figures apart, and they shrink with their box so that the longest still fit. */
dd {
  width: fit-content;
  margin-inline-end: 0.75rem;
  font-size: min(1.3rem, 7.5cqi);
  font-weight: 650;
  font-variant-numeric: tabular-nums;
  line-height: 1.15;
  white-space: nowrap;
}

.verdict { padding: 0.4rem 0.75rem; background: rgb(14 18 26 / 0.45); color: white; font-weight: 600; text-align: center }

@media (width < 44rem) {
  .scoreboard { padding-inline: 0.5rem }
  dl { grid-template-columns: 1fr }
  dl div { flex-flow: row wrap; align-items: baseline; gap: 0 0.375rem }
  dt { font-size: 0.72rem }
  dd { margin-inline: auto 0; font-size: 0.95rem }
}
