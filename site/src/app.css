.page {
  /* The picture is as large as it can be while all of it fits in the window. */
  --stage: max(36rem, (100dvh - 4rem) * 1100 / 950);
  --panel: 23rem;
  --words: 4.2rem;
  max-width: calc(var(--stage) + var(--panel) + 3rem);
  margin-inline: auto;
  padding-inline: 1rem;
}

.definitions { position: absolute; width: 0; height: 0; }
main { display: grid; grid-template-columns: minmax(0, 1fr) var(--panel); gap: 1rem; align-items: start; }
.stage { position: sticky; top: 0; container-type: inline-size; }
.panel { display: grid; gap: 0.8rem; padding-block: 0.5rem; }

@media (max-width: 900px) {
  .page { padding-inline: 0; }
  main { grid-template-columns: minmax(0, 1fr); gap: 0; }
  .stage { position: relative; }
  .panel { padding: 0.5rem 0.9rem 2rem; }
}

/* A window that's wider than it's tall has the controls beside the square, however narrow it is. */
@media (min-width: 34rem) and (max-width: 900px) and (orientation: landscape) {
  main { grid-template-columns: minmax(0, 1fr) clamp(18.5rem, 49vw, var(--panel)); }
  .stage { position: sticky; }
  .panel { padding-inline: 0.5rem; }
}

/* On a phone the square stays in sight while the controls scroll beneath it. */
@media (max-width: 600px) and (max-aspect-ratio: 3 / 5) {
  .stage { position: sticky; z-index: 1; background: var(--paper); }

  /* A control that gets the focus is scrolled clear of the picture and the words above it. */
  .panel :global(*) { scroll-margin-top: calc(100vw * 950 / 1100 + 6rem); }
}
