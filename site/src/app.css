.page {
  /* The picture is as large as it can be while all of it fits in the window. */
  --stage: max(36rem, (100dvh - 4rem) * 1100 / 950);
  --panel: 23rem;

  /* The room for what's said, where that's above the picture. */
  --words: 4.2rem;
  max-width: calc(var(--stage) + var(--panel) + 3rem);
  margin-inline: auto;
  padding-inline: 1rem;
}

.definitions { position: absolute; width: 0; height: 0; }
main { display: grid; grid-template-columns: minmax(0, 1fr) var(--panel); gap: 1rem; align-items: start; }
.stage { position: sticky; top: 0; container-type: inline-size; }
.panel { display: grid; gap: 0.8rem; padding-block: 0.5rem; }

/* The four queries below have to agree. The last is the small layout, which has to hold wherever
   the second or the third does. So change 900px or 600px in all of them at once, and in
   sight.tests, which tries a window on either side of each. */

/* A narrow window has the controls below the square. */
@media (max-width: 900px) {
  .page { padding-inline: 0; }
  main { grid-template-columns: minmax(0, 1fr); gap: 0; }
  .stage { position: relative; }
  .panel { padding: 0.5rem 0.9rem 2rem; }
}

/* A window that's wider than it's tall has the controls beside the square, however narrow it is. */
@media (min-width: 34rem) and (max-width: 900px) and (orientation: landscape) {
  main { grid-template-columns: minmax(0, 1fr) clamp(18.5rem, 49vw, var(--panel)); }
  .stage { position: sticky; }
  .panel { padding-inline: 0.5rem; }
}

/* On a phone the square stays in sight while the controls scroll beneath it. */
@media (max-width: 600px) and (max-aspect-ratio: 3 / 5) {
  .stage { position: sticky; z-index: 1; background: var(--paper); }

  /* A control that gets the focus is scrolled clear of the picture and the words above it. */
  .panel :global(*) { scroll-margin-top: calc(100vw * 950 / 1100 + 6rem); }
}

/* The small layout is for a picture that's too small to write on. That's so on a phone, in a narrow
   window on its side, and in a window under 31rem high, which is the height of the picture at its
   least --stage (36rem * 950 / 1100). Style sheets can't share a query, so all its rules are here. */
@media (max-width: 600px), (max-width: 900px) and (orientation: landscape), (max-height: 31rem) {
  /* The words go above the picture, and both have to fit in the window together. */
  .stage :global(.scene) { max-width: calc((100svh - var(--words)) * 1100 / 950); margin-inline: auto; }
  .stage :global(.speech) { --sky: 0px; place-items: end stretch; min-height: var(--words); padding: 0.2rem 0.9rem 0; }
  .stage :global(.bubble) { display: block; max-width: none; margin: 0; transform-origin: bottom; }
  .stage :global(.hers::after) { bottom: calc(-0.4em - 1px); left: 55%; rotate: -45deg; }
  .stage :global(.yours::after), .stage :global(.bubble cite) { display: none; }
  .stage :global(.bubble strong) { margin-right: 0.3em; font-size: 1.2em; line-height: 1; }

  /* What has to be read or tapped takes a larger share of the picture. */
  .stage :global(.name) { font-size: 29px; translate: 0 3px; }
  .stage :global(.ending text) { font-size: 25px; }
  .stage :global(.waymark) { width: 8%; }
}
