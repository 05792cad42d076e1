header { display: flex; align-items: center; }
h2 { display: flex; flex: 1; align-items: center; gap: 0.5rem; min-width: 0; font-size: 1.3rem; }
h3 { flex: 1; }
h3 ~ button { margin-inline-start: 0.4rem; }
.muted { font-size: 0.875rem; white-space: pre-line; }

.when { padding: 0.75rem 1rem; border-radius: var(--radius); background: var(--paper-shaded); }
.span { font: 600 1.75rem/1.2 var(--font-heading); }
.phase { color: var(--faint-ink); font-size: 0.875rem; }
details { margin-top: 0.4rem; padding: 0; border: 0; }
summary { min-height: 0; padding: 0.15rem 0; font-size: 0.875rem; }
