.toolbar { display: flex; flex: none; align-items: center; gap: 0.25rem; margin-inline-start: auto; }
.choices { display: grid; margin: -0.5rem; }
.choices :global(button) { justify-content: start; }

@media (width < 1024px) {
  .long-label { display: none; }
}
