.pin { outline: none; cursor: grab; transition: opacity 0.3s; }
.rim { fill: var(--sheet); stroke: var(--ink); stroke-width: 1.5; }
.pin[aria-pressed="true"] .rim { stroke-width: 4; }
.pin:focus-visible .rim { stroke: var(--ring); stroke-width: 5; }

text {
  fill: var(--ink);
  stroke: var(--sheet);
  stroke-width: 4;
  stroke-linejoin: round;
  paint-order: stroke;
  font-size: 12.5px;
  font-weight: 600;
  text-anchor: middle;
}

.perhaps .rim { stroke-dasharray: 3 3; }
.perhaps .sign { opacity: 0.35; }
.perhaps text { font-style: italic; font-weight: 400; }

/* The chosen work's mark stays faintly in sight, so that it can be moved in any year. */
.not_yet { opacity: 0.35; }
.not_yet[aria-pressed="false"] { visibility: hidden; opacity: 0; }
