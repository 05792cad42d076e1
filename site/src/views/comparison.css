.group { display: flex; flex-wrap: wrap; gap: 0.3rem; }
h4 { width: 100%; color: var(--order); font-size: 0.8rem; }
h4::first-letter { text-transform: uppercase; }

.group button {
  width: auto;
  padding: 0.2rem 0.6rem;
  border: 1px solid color-mix(in srgb, var(--order) 45%, var(--sheet));
  border-radius: 1rem;
  background: color-mix(in srgb, var(--order) 10%, var(--sheet));
  font-size: 0.8rem;
}

.order-unordered button { border-style: dashed; background: none; }
.group button:hover { border-color: var(--order); }
.group button[aria-pressed="true"] { background: var(--order); color: var(--sheet); }

#verdict { font-size: 0.875rem; scroll-margin: 1rem; }
.verdict { padding: 0.75rem; border-radius: var(--radius); background: color-mix(in srgb, var(--order) 10%, var(--sheet)); }
