.room { fill: #3a445c; transition: fill 0.6s }
.window { fill: #52658c }
.desk { fill: #2b3448 }
.lit .room { fill: #ded3bd }
.lit .window { fill: #bcd5e6 }
.lit .desk { fill: #9c9280 }
.worker { opacity: 0.6 }

.leaver { pointer-events: none }
.overflow { font-size: 8px; font-weight: 700; text-anchor: end; fill: #b3261e }

@media (prefers-reduced-motion: no-preference) {
  .waiter { transition: translate 0.15s linear }
}
