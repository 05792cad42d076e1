.app { display: grid; grid-template: auto minmax(0, 1fr) / minmax(0, 1fr); height: 100dvh; }

header {
  display: flex;
  flex-wrap: wrap;
  align-items: center;
  gap: 0.25rem 2rem;
  padding: 0.5rem 1.25rem;
  border-bottom: 1px solid var(--rule);
}

hgroup { display: block; min-width: 0; }
hgroup p { font-size: 0.7rem; letter-spacing: 0.1em; text-transform: uppercase; }
h1 { font-size: 1.4rem; line-height: 1.2; overflow: hidden; text-overflow: ellipsis; white-space: nowrap; }

@media (width < 760px) {
  header { gap: 0.25rem 0.5rem; padding: 0.5rem 0.75rem 0; }
  hgroup { flex: 1; }
  hgroup p { display: none; }
  h1 { font-size: 1.15rem; }
  nav { order: 1; width: 100%; }
}
