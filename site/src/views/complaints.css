.complaints { display: grid; gap: 0.5rem }
p { font-size: 0.8rem }
ol { padding: 0; list-style: none }
strong { color: #ff9b92 }
