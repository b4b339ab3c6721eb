.sky, .twilight { position: absolute; inset: 0 }
.sky { z-index: -1; background: linear-gradient(#3f83cc, #93c6ee 60%, #dceefa) }
.twilight { background: linear-gradient(#1d2655, #8a5a92 55%, #ffad72) }

.city { position: absolute; inset: 30% 0 0; display: flex; align-items: end }
.city div { background: rgb(35 52 92 / 0.26) }
.city div:nth-child(even) { background: rgb(35 52 92 / 0.16) }
