.gold, .curtain { stroke: #4a2a16b0; stroke-width: 1.3; }
.gold { fill: #f3c969; }
.rug { fill: #a8401c; }
.curtain { fill: #fdf1d8; }
.folds { stroke: #efdab2; stroke-width: 7; }
.poles { stroke: #6d4528; stroke-width: 5; }
.pleats { fill: none; stroke: #b07d22; stroke-width: 1.4; }
.skin { fill: #8f5834; }
.forearm { fill: none; stroke: #8f5834; stroke-width: 11; }
.beads { fill: none; stroke: #ffe29a; stroke-width: 5; stroke-dasharray: 0 6; }
.bangles, .earring { fill: none; stroke: #e9ae2b; stroke-width: 2.6; }
.features { fill: none; stroke: #2a140a; stroke-width: 1.7; }
.nose { fill: none; stroke: #5c321b; stroke-width: 1.4; }
.eyes { fill: #f7e9d6; stroke: #2a140a; }
.pupils { stroke: #2a140a; stroke-width: 4; }
.mouth { fill: #4a1614; stroke: #5e2019; stroke-width: 1.2; }

.arm, .head { transition: rotate 0.25s cubic-bezier(0.3, 1.6, 0.6, 1); }
.arm { rotate: 62deg; }
.arm.fanning { rotate: 18deg; }
.crying .arm { rotate: -32deg; }
.crying .head { rotate: -9deg; }
.wary .head { rotate: 5deg; }
.saluting .arm:not(.fanning) { rotate: -62deg; }
.saluting .head { rotate: 7deg; }

@media (prefers-reduced-motion: no-preference) {
  .fan { animation: flutter 1.3s ease-in-out infinite alternate; }
  .wary .fan, .crying .fan { animation-duration: 0.16s; }
  .crying { animation: leap 0.18s ease-out 4 alternate; }
}

@keyframes flutter { from { rotate: -14deg; } to { rotate: 12deg; } }
@keyframes leap { to { scale: 0.97 1.08; } }
