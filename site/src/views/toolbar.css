.toolbar { display: flex; align-items: center; gap: 0.25rem; margin-inline-start: auto; }
.choices { display: grid; margin: -0.5rem; }
.choices :global(button) { justify-content: start; }
