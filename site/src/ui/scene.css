.scene { position: relative; aspect-ratio: 1100 / 950; user-select: none; }
