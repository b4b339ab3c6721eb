main {
  display: grid;
  grid-template:
    "header header header" auto
    "controls scene findings" minmax(0, 1fr)
    "controls timeline findings" auto
    / 18.5rem minmax(0, 1fr) 23rem;
  gap: 0.625rem;
  height: 100dvh;
  min-height: 42rem;
  padding: 0.625rem;
}

header { grid-area: header; display: grid; grid-template-columns: subgrid; align-items: center }
.title { display: flex; align-items: center; gap: 0.625rem }
h1 { font-size: 1.125rem }

.controls { grid-area: controls; display: flex; flex-direction: column; gap: 1rem; overflow-y: auto; scrollbar-width: thin }
.findings { grid-area: findings; padding-top: 0.25rem; overflow-y: auto; scrollbar-width: thin }
.more { display: flex; justify-content: space-between; gap: 0.5rem }

@media (width < 75rem) {
  main {
    grid-template: "header header" "scene scene" "timeline timeline" "controls findings" / minmax(18.5rem, 2fr) minmax(0, 3fr);
    height: auto;
  }

  header { display: flex; flex-wrap: wrap; justify-content: space-between; gap: 0.5rem }
}

@media (width < 62rem) {
  header { display: grid; grid-template: "title more" "transport transport" / 1fr auto }
  header > :global(.transport) { grid-area: transport }
}

@media (width < 44rem) {
  main { grid-template: "header" "scene" "timeline" "controls" "findings" / minmax(0, 1fr) }
  header { grid-template: "title about" "transport transport" "compare compare" / 1fr auto }
  .more { display: contents }
  .about { grid-area: about }
  .compare { grid-area: compare }
  h1 { font-size: 1rem }
}
