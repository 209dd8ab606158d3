.town-morning { --sky: #f7c3a0; --haze: #fde3a4; --a: #cf8a52; --b: #dca066; --c: #c47a48; --d: #e0ad74; }
.town-noon { --sky: #86c3dc; --haze: #cbe7e2; --a: #f0a58c; --b: #f5d383; --c: #a5cdb0; --d: #f8e6c8; }
.town-dusk { --sky: #2c2c74; --haze: #e8827a; --a: #4c3b78; --b: #65447c; --c: #3f3a70; --d: #7a4c76; }
.tint-0 { --wall: var(--a); }
.tint-1 { --wall: var(--b); }
.tint-2 { --wall: var(--c); }
.tint-3 { --wall: var(--d); }

.sky { fill: var(--sky); }
.haze { fill: var(--haze); }
.sun { fill: #fff3c0; }
.town-morning .sun { fill: #f2894a; }
.bird { fill: none; stroke: var(--faded-ink); stroke-width: 1.8; }
.distant { opacity: 0.33; }

.wall, .tiles, .dome, .trunk { stroke: #4a2a1680; stroke-width: 1.4; }
.wall { fill: var(--wall); }
.beam { stroke: #5f391f; stroke-width: 3; }
.opening { fill: #6a4030; }
.tiles { fill: #bb5a36; }
.trim { stroke: var(--cream); stroke-width: 5; }
.shutter { fill: #4f8286; stroke: var(--cream); stroke-width: 1.6; }
.dome { fill: #d79a5c; }
.zigzag { fill: none; stroke: #e9b8a0; stroke-width: 2; }
.lit { fill: #ffd76a; }

.trunk { fill: #9c7050; }
.leaves { fill: #76904c; stroke: #465c2c90; stroke-width: 1.4; }
.town-dusk .leaves { fill: #3f5a58; }
.town-dusk .trunk { fill: #5f4450; }
