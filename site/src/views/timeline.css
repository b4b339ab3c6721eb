.timeline { grid-area: timeline; padding: 0.25rem 1.5rem 0.375rem }
header { display: flex; flex-wrap: wrap; align-items: center; justify-content: space-between }

.legend, .hours, .scale { color: var(--muted-foreground); font-size: 0.75rem }
.legend span { margin-inline: 0.3rem; white-space: nowrap }
.legend span::before { content: ""; display: inline-block; width: 0.75rem; height: 3px; margin-inline-end: 0.3rem; vertical-align: middle }
.key-yours::before { background: var(--yours) }
.key-unchanged::before { background: var(--unchanged) }
.legend .key-traffic::before { width: 0.45rem; height: 0.7rem; background: #39435a }

.plot { position: relative; height: clamp(3rem, 8dvh, 6rem); border-block: 1px solid var(--rule) }
svg, input { position: absolute; inset: 0; width: 100%; height: 100%; overflow: visible }
.scale { position: absolute; inset: 0 auto auto 0 }
.traffic { fill: #2f384c }

path { fill: none; stroke-linecap: round; stroke-linejoin: round; vector-effect: non-scaling-stroke }
.line-unchanged { stroke: var(--unchanged); stroke-width: 3 }
.line-yours { stroke: var(--yours); stroke-width: 2 }

/* The slider is unseen, and the playhead stands for its thumb, which overhangs each end by half. */
input { left: -8px; width: calc(100% + 16px); max-width: none; margin: 0; opacity: 0; cursor: ew-resize }
.playhead { position: absolute; inset-block: 0; border-left: 1px solid white; pointer-events: none }

.playhead span {
  position: absolute;
  top: 100%;
  padding: 0 0.35rem;
  border-radius: 4px;
  background: white;
  box-shadow: 16px 4px 4px -3px var(--panel), -16px 4px 4px -3px var(--panel);
  color: var(--well);
  font-size: 0.75rem;
  font-weight: 600;
  translate: -50%;
}

input:focus-visible + .playhead span { outline: 2px solid var(--yours); outline-offset: 1px }
.hours { display: flex; justify-content: space-between }
.hours span { display: flex; justify-content: center; width: 0; white-space: nowrap }
