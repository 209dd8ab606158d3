.ground-morning { --earth: #e9cf9c; --a: #dfae72; --b: #c9bd7c; --c: #e2a884; }
.ground-noon { --earth: #eecda6; --a: #e0a27e; --b: #dfba78; --c: #bdbf92; }
.ground-dusk { --earth: #8f7fa8; --a: #f0b070; --b: #eda27c; --c: #f2c47c; }

.earth { fill: var(--earth); }
.tint-0 { fill: var(--a); }
.tint-1 { fill: var(--b); }
.tint-2 { fill: var(--c); }
.curb { fill: none; stroke: #9a6238; stroke-opacity: 0.3; stroke-width: 53; }
.paving { fill: none; stroke: #fdf6e6; stroke-width: 49; }

.string { fill: none; stroke: var(--faded-ink); stroke-width: 1.3; }
.pennants { fill: #b9734a; }

.arch { fill: #c47a4a; stroke: #7c4222; stroke-width: 1.5; }
.frieze { fill: none; stroke: var(--cream); stroke-width: 4; stroke-dasharray: 0 9; }
.gate text { fill: var(--ink); font-size: 17px; font-style: italic; text-anchor: middle; }
.inscription { fill: var(--ink); font-size: 15px; letter-spacing: 0.25em; text-anchor: middle; text-transform: uppercase; }
