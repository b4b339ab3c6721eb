.inspector, .decision { display: grid; gap: 0.5rem }
h3 { font-size: 1.0625rem }
.cause, .links { font-size: 0.8rem }
.links { min-height: 1.25rem }
.log { padding: 0; list-style: none }
