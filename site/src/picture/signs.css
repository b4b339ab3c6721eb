text { font-size: 11px; font-weight: 700; text-anchor: middle }

.lamp { cursor: pointer }
.lamp:hover circle, .picked circle { stroke: white; stroke-width: 1.5 }
.lamp circle { fill: rgb(255 196 77 / 0.2) }
.lamp path { fill: #ffc44d; stroke: #141926; stroke-width: 0.6 }

.parking rect { fill: #2f6fd6 }
.parking text { fill: white }

.banner rect { fill: #47222a }
.banner text { fill: #f3a9a4; letter-spacing: 0.3em }

.bay rect { fill: #fbdfa6 }
.bay text { font-size: 9px; fill: #6b4a08 }
