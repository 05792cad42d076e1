.screen { position: relative; height: 100%; margin: 0; padding: 0; overflow-y: auto; }
.screen :global(.listing) { display: grid; grid-template-columns: minmax(0, 1fr); gap: 0.75rem; padding: 1rem 1.25rem; }
