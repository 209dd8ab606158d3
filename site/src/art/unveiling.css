.radiance { fill: #ffd76a; fill-opacity: 0.6; stroke: #d99a1c; stroke-width: 1.5; }
.scrap { opacity: 0; }

@media (prefers-reduced-motion: no-preference) {
  .bolt { animation: unfurl 0.6s cubic-bezier(0.3, 1.5, 0.6, 1); }
  .scrap { animation: fall ease-in; }
}

@keyframes unfurl { from { scale: 0; } }
@keyframes fall {
  10%, 80% { opacity: 1; }
  to { translate: 40px 930px; rotate: 520deg; }
}
