.wire { color: var(--faint-ink); fill: none; }
.line { stroke: currentColor; stroke-width: 1.6; }
.tip { fill: currentColor; }

.built_with .line { stroke-width: 8; }
.stripe { stroke: var(--paper); stroke-width: 4.8; }
.implied { color: color-mix(in srgb, var(--faint-ink) 65%, var(--paper)); }
.wire.implied { stroke-dasharray: 2 4; }
.disputed { color: var(--doubt); }
.wire.disputed { stroke-dasharray: 7 3; }
.reason { color: var(--ink); }
.reason:not(.built_with) .line { stroke-width: 3.5; }

.key { display: flex; flex-wrap: wrap; gap: 0.25rem 1.1rem; margin: 0; padding: 0; list-style: none; }
.key li { display: flex; align-items: center; gap: 0.4rem; margin: 0; }
.key svg { width: 32px; height: 18px; }

@media (width < 760px) {
  .key { gap: 0.2rem 0.6rem; }
  .key li { gap: 0.2rem; }
  .key svg { width: 18px; }
}

@media (prefers-reduced-motion: no-preference) {
  .wire path { transition: d 0.25s; }
}
