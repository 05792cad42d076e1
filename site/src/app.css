.app { display: grid; grid-template: auto minmax(0, 1fr) / minmax(0, 1fr); height: 100dvh; }

header {
  display: flex;
  align-items: center;
  gap: 0.25rem 2rem;
  padding: 0.5rem 1.25rem;
  border-bottom: 1px solid var(--rule);
}

hgroup { display: block; min-width: 0; }
hgroup > * { overflow: hidden; text-overflow: ellipsis; white-space: nowrap; }
hgroup p { font-size: 0.7rem; letter-spacing: 0.1em; text-transform: uppercase; }
h1 { font-size: 1.4rem; line-height: 1.2; }
nav { flex: none; }

@media (width < 1024px) {
  header { column-gap: 1.5rem; }
}

@media (width < 760px) {
  header { flex-wrap: wrap; gap: 0.25rem 0.5rem; padding: 0.5rem 0.75rem 0; }
  hgroup { flex: 1; }
  hgroup p { display: none; }
  h1 { font-size: 1.15rem; }
  nav { order: 1; width: 100%; }
}
