.change-list { display: grid; gap: 0.375rem; font-size: 0.8125rem }
.row { gap: 0.375rem }
.row button { flex: 1; padding-inline: 0.375rem; white-space: nowrap }
ol { padding: 0; list-style: none }
li { display: flex; align-items: center; justify-content: space-between; gap: 0.5rem }
li button { flex: none }
