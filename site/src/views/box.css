.face { fill: var(--sheet); stroke: var(--faint-ink); stroke-width: 1; }
.name { fill: var(--ink); font-size: 13.5px; font-weight: 600; }
.years { fill: var(--faint-ink); font-size: 12.5px; }

.box { cursor: pointer; outline: none; }
.box:hover .face { stroke: var(--ink); stroke-width: 2; }
.box:focus-visible .face { stroke: var(--ring); stroke-width: 6; }
.box[aria-pressed="true"] .face { fill: var(--ink); }
.box[aria-pressed="true"] text { fill: var(--sheet); }

.tint { fill: color-mix(in srgb, var(--order) 13%, var(--sheet)); stroke: var(--order); stroke-width: 1.5; }
.target .face, .target .mark .tint { stroke: var(--primary-text); stroke-width: 4; stroke-dasharray: none; }
.tag { fill: var(--order); }
.mark text { fill: var(--sheet); font-size: 10px; font-weight: 600; text-anchor: middle; }
.order-unordered .tint { fill: var(--paper); stroke: var(--paper); stroke-dasharray: 4 4; }
.order-unordered .tag { fill: var(--paper); stroke: var(--order); stroke-width: 0.75; }
.order-unordered text { fill: var(--order); }
.compared .tint { stroke: var(--order); stroke-width: 3.5; }

.doubt circle { fill: var(--doubt); }
.doubt text { fill: var(--sheet); font-size: 13px; font-weight: 700; text-anchor: middle; }

@media (prefers-reduced-motion: no-preference) {
  .box { transition: translate 0.25s; }
}
