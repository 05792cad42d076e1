.sky { fill: light-dark(#e4ebe8, #232c35); }
.far-hills { fill: light-dark(#c9c9d3, #33384a); }
.near-hills { fill: light-dark(#b5bfa6, #34423c); }
.banks { fill: light-dark(#8c9d74, #2a3628); }
.river { fill: light-dark(#8fb0bb, #30505e); }
.ripples { stroke: #fff6; stroke-width: 2; stroke-linecap: round; }

.wall { fill: light-dark(#d8b497, #755a48); stroke: #4a332466; }
.weathering { fill: #4a33240d; }
.joints { stroke: #4a33242b; }
.rings, .ring-joints { fill: none; stroke: light-dark(#e6c9af, #8a6d59); stroke-width: 16; }
.ring-joints { stroke: #4a332455; stroke-dasharray: 1 9.3; }
.cornice { stroke: light-dark(#b48c6e, #594335); stroke-width: 4; }
.masonry { transition: opacity 0.3s; }
.unbuilt { opacity: 0.12; }
