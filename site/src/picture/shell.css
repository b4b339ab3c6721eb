.frame { fill: #2b3448 }
.mast { fill: none; stroke: #2b3448; stroke-width: 2 }
.landing { fill: #f3ecdf }
.shaft { fill: #141926 }
.beam { stroke: #222a3c }
.street { fill: #222a3a }

text { font-weight: 700; text-anchor: middle }
.sign { font-size: 10px; fill: #141926 }
.letter { font-size: 13px; fill: #e6ebf5 }
