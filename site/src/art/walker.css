.veil { fill: var(--dye); fill-opacity: 0.2; stroke: var(--dye); stroke-opacity: 0.35; }
.settled { opacity: 0; transition: opacity 0.7s; }
.robe, .headwrap { stroke: #4a2a16; stroke-width: 1.4; fill: #fffdf6; }
.pleats { fill: none; stroke: var(--dye); stroke-width: 2; }
.skin { fill: #85512f; }
.limb { fill: none; stroke: #85512f; stroke-width: 5; }
.features { fill: none; stroke: #2a140a; stroke-width: 1.3; }

.figure { animation: appear 0.4s; }
@keyframes appear { from { opacity: 0; } }
