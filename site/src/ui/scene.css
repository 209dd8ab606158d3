.scene { position: relative; aspect-ratio: 1100 / 950; user-select: none; }
.dried { position: absolute; inset: 0; transition: opacity 0.3s; pointer-events: none; }
.faded { opacity: 0.12; }

/* The small layout, in app.css, fits the picture to the window. */
