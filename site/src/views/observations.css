.work-name { color: inherit; font-weight: 600; text-align: start; text-decoration: none; white-space: normal; }
.work-name:hover { text-decoration: underline; }
small { display: block; color: var(--faint-ink); }

.reasons { margin: 0.5rem 0 0; padding-inline-start: 1.4rem; font-size: 0.875rem; }
.reasons li + li { margin-top: 0.35rem; }
.reasons li::marker { color: var(--faint-ink); }
