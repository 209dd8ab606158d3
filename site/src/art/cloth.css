path { stroke-linecap: round; stroke-linejoin: round; }
.dyed { fill: var(--dye); }
.deep { fill: color-mix(in srgb, var(--dye) 68%, #1d0f1a); }
.wax, .lines { stroke: color-mix(in srgb, var(--dye) 45%, #1d0f1a); stroke-width: 0.9; }
.wax { fill: #fff4dc; }
.lines { fill: none; }
.crackle { fill: none; stroke: #fff4dc; stroke-opacity: 0.35; stroke-width: 0.5; }
.dots { stroke: #fff4dc; stroke-width: 2.4; }
.swatch { display: block; flex: none; width: var(--swatch, 1.6rem); height: auto; }
.hem { stroke: #4a2a16b0; stroke-width: 1.3; }
