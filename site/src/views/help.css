.help-dialog { width: min(40rem, 100% - 2rem); max-width: none }
.help { display: grid; gap: 0.5rem; outline: none }
h2:not(:first-child), button { margin-top: 0.625rem }
