.halo { fill: none; stroke: var(--cream); stroke-width: 13; opacity: 0.85; }
.traced { fill: none; stroke: var(--dye); stroke-width: 6; stroke-dasharray: 11 12; }

.waymarks { position: absolute; inset: 0; pointer-events: none; }
.waymark {
  --dot: 22%;
  position: absolute;
  display: grid;
  place-items: center;
  width: 6.4%;
  height: auto;
  min-height: 0;
  aspect-ratio: 1;
  padding: 0;
  border-radius: 50%;
  translate: -50% -50%;
  cursor: pointer;
  pointer-events: auto;
  touch-action: none;
}
.waymark, .waymark:hover { background: none; }
.waymark::after {
  content: "";
  position: absolute;
  width: var(--dot);
  aspect-ratio: 1;
  border: 0.2cqw solid #a88660;
  border-radius: 50%;
  background: var(--cream);
  transition: width 0.15s;
}
.next, .waymark:hover { --dot: 44%; }
.next::after { border: 0.45cqw solid var(--dye); box-shadow: 0 0 0 0.6cqw color-mix(in srgb, var(--dye) 22%, transparent); }
.taken { --dot: 32%; }
.taken::after { border-color: var(--cream); background: var(--dye); }

/* You are the mark of the first junction. */
#junction-0::after { display: none; }

/* The small layout, in app.css, enlarges the dots. */
