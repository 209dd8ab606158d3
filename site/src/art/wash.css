.bleed { fill: var(--dye); opacity: 0.2; }
.pigment { fill: var(--dye); opacity: 0.62; }
.stamp { opacity: 0.9; }
.ending :is(circle, path) { fill: var(--cream); stroke: var(--dye); stroke-width: 2.5; }
.ending text { fill: var(--ink); font-size: 19px; font-weight: 700; text-anchor: middle; }

.silence .tile { opacity: 0.7; }
.strike-halo { stroke: var(--cream); stroke-width: 6; }
.strike { stroke: var(--ink); stroke-width: 2.8; }
.alarm { fill: var(--cream); stroke: var(--ink); stroke-width: 1.4; }
