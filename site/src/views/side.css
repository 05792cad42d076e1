aside { height: 100%; outline: none; }

.details {
  --gap: 0.7rem;
  position: relative;
  display: flex;
  flex-direction: column;
  gap: 1.4rem;
  height: 100%;
  padding: 1rem 1.25rem 2rem;
  overflow-y: auto;
  overflow-wrap: anywhere;
}

aside :global(h3) { color: var(--faint-ink); font-size: 0.75rem; letter-spacing: 0.08em; text-transform: uppercase; }
h2 { font-size: 1.3rem; }
p, ol { font-size: 0.9rem; }
ol { margin: 0; padding-inline-start: 1.3rem; }
aside :global(:is(p, h2, h3, h4)) { margin: 0; }
