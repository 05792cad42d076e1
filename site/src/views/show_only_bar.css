.show-only {
  display: flex;
  align-items: center;
  gap: 0.75rem;
  padding: 0.4rem 1.25rem;
  border-bottom: 1px solid var(--rule);
  white-space: nowrap;
  outline: none;
}

label { display: flex; flex: 0 1 20rem; align-items: center; gap: 0.5rem; min-width: 0; }
input { flex: 1; width: 0; }
.count { color: var(--faint-ink); font-size: 0.85rem; }

@media (width < 760px) {
  .show-only { gap: 0.5rem; padding: 0.25rem 0.75rem; }
  .count { font-size: 0.75rem; }
}
