.bleed { fill: var(--dye); opacity: 0.2; }
.pigment { fill: var(--dye); opacity: 0.62; }
.stamp { opacity: 0.9; }
.rim { stroke: var(--dye); stroke-width: 5; }
.blank { fill: var(--cream); }
.ending text { fill: color-mix(in srgb, var(--dye) 30%, var(--ink)); font-size: 19px; font-weight: 700; text-anchor: middle; }

.silence .tile { opacity: 0.7; }
.strike-halo { stroke: var(--cream); stroke-width: 6; }
.strike { stroke: var(--ink); stroke-width: 2.8; }
.alarm { fill: var(--cream); stroke: var(--ink); stroke-width: 1.4; }

/* The small layout, in app.css, enlarges the numbers. */
