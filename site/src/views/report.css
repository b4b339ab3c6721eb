.report { display: grid; grid-template-columns: minmax(0, 1fr); gap: 0.75rem; outline: none }
p { font-size: 0.8rem }
