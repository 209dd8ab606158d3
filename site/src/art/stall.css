/* The stalls keep to earth colors, so that nothing about them can be taken for a dye. */
.canvas-0 { --canvas: #b9623c; }
.canvas-1 { --canvas: #7f8654; }
.canvas-2 { --canvas: #66798a; }
.canvas-3 { --canvas: #b0823e; }
.canvas-4 { --canvas: #8c5a50; }
.skin-0 { --skin: #8a5634; }
.skin-1 { --skin: #77472b; }
.skin-2 { --skin: #9c6640; }

.canvas, .thatch, .counter, .wrap, .lantern { stroke: #4a2a16a0; stroke-width: 1.3; }
.shadow { fill: #5a3020; opacity: 0.2; }
.canvas { fill: var(--canvas); }
.stripes { fill: #fbeed2; }
.thatch { fill: #e3c27e; }
.straws { fill: none; stroke: #97702f; stroke-width: 1.3; }
.poles { stroke: #6d4528; stroke-width: 3; }
.plank { stroke: #7c4a28; stroke-width: 5; }
.counter { fill: #fbeed2; }
.skin { fill: var(--skin); }
.wrap { fill: color-mix(in srgb, var(--canvas) 35%, #fff6e0); }
.features { fill: none; stroke: #2a140a; stroke-width: 1.5; }
.glow { fill: #fff3b0; opacity: 0.65; }
.lantern { fill: #ffd76a; }
.chalk rect { fill: var(--paper); opacity: 0.55; }
.chalk path { fill: none; stroke: var(--faded-ink); stroke-width: 7; }
.dust { stroke: var(--cream); stroke-width: 12; }
.arms { stroke: color-mix(in srgb, var(--dye) 75%, var(--ink)); stroke-width: 7; }
.lookalike > circle { fill: var(--dye); }
.ring { fill: none; }
.ring .edges { stroke: var(--cream); stroke-width: 10; }
.ring .red { stroke: var(--red-chalk); stroke-width: 6.5; }
.asked rect { fill: none; stroke: var(--ink); stroke-width: 5; }
.asked circle { fill: var(--ink); }
.asked text { fill: var(--cream); font-size: 25px; font-weight: 700; text-anchor: middle; }
.name { fill: var(--ink); font-size: 20px; font-weight: 700; text-anchor: middle; }

/* The small layout, in app.css, enlarges the names. */
