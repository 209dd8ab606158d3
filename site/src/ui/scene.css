.scene { position: relative; aspect-ratio: 1100 / 950; user-select: none; }
.dried { position: absolute; inset: 0; transition: opacity 0.3s; pointer-events: none; }
.faded { opacity: 0.12; }

/* The picture and the words above it have to fit in the window together. */
@media (max-width: 600px), (max-width: 900px) and (orientation: landscape), (max-height: 31rem) {
  .scene { max-width: calc((100svh - var(--words)) * 1100 / 950); margin-inline: auto; }
}
