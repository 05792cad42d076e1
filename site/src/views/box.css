.face { fill: var(--sheet); stroke: var(--faint-ink); stroke-width: 1; }
.name { fill: var(--ink); font-size: 13.5px; font-weight: 600; }
.years { fill: var(--faint-ink); font-size: 12.5px; }

@media (prefers-reduced-motion: no-preference) {
  .box { transition: translate 0.25s; }
}
