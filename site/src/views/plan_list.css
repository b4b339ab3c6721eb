.plan-list { display: grid; gap: 0.375rem; font-size: 0.8125rem }
.heading, li { display: flex; align-items: center; justify-content: space-between; gap: 0.375rem }
ul { display: grid; gap: 0.25rem; padding: 0; list-style: none }
.plan-name { flex: 1; overflow-wrap: anywhere; white-space: pre-wrap }
