.swatch { display: inline-block; flex: none; width: 1.2em; height: 1.2em; vertical-align: -0.22em; }
rect { fill: var(--material); }
path { fill: none; stroke: #2f2a24; stroke-width: 1.1; stroke-linecap: round; opacity: 0.7; }
