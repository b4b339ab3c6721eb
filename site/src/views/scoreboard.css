.scoreboard {
  margin: 0 1.5%;
  padding: 0.375rem 0.75rem;
  border-radius: 10px;
  background: rgb(14 18 26 / 0.82);
}

.side-yours h2 { color: var(--yours) }
.side-unchanged h2 { color: var(--unchanged) }
dl { display: grid; grid-template-columns: repeat(3, 1fr); gap: 0 0.25rem }
dl div { display: flex; flex-direction: column-reverse; justify-content: start }
dt { color: #b4bccb; font-size: 0.72rem; white-space: nowrap }
dd { font-size: 1.3rem; font-weight: 650; font-variant-numeric: tabular-nums; line-height: 1.15; white-space: nowrap }

.verdict { padding: 0.4rem 0.75rem; background: rgb(14 18 26 / 0.45); color: white; font-weight: 600; text-align: center }

@media (width < 44rem) {
  .scoreboard { padding-inline: 0.5rem }
  dl { grid-template-columns: 1fr }
  dl div { flex-direction: row; align-items: baseline; justify-content: space-between }
  dd { font-size: 0.95rem }
}
