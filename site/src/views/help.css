.help { display: grid; gap: 0.5rem }
h2:not(:first-child), button { margin-top: 0.625rem }
