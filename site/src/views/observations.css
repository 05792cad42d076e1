.work-name { color: inherit; font-weight: 600; text-align: start; text-decoration: none; white-space: normal; }
.work-name:hover { text-decoration: underline; }
small { display: block; color: var(--faint-ink); }

.reasons { margin: 0.5rem 0 0; padding-inline-start: 1.4rem; font-size: 0.875rem; }
.reasons li + li { margin-top: 0.35rem; }
.reasons li::marker { color: var(--faint-ink); }

.observations { margin: 0; padding: 0; font-size: 0.875rem; list-style: none; }
.observations li { display: flex; align-items: center; justify-content: space-between; gap: 0.25rem; margin: 0; padding: 0.4rem 0; }
.observations li + li { border-top: 1px solid var(--rule); }
.aside .sentence, .aside .work-name { color: var(--faint-ink); text-decoration: line-through; }
.buttons { display: flex; flex: none; }
