.thread { fill: var(--primary-text); stroke: var(--primary-text); stroke-width: 2.5; pointer-events: none; }
.thread line { stroke-dasharray: 1 6; stroke-linecap: round; }
