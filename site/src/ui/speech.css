/* The words are drawn over the sky, and push the square down if they need more room than that. */
.speech { --sky: 20cqw; display: grid; place-items: start; min-height: var(--sky); margin-bottom: calc(-1 * var(--sky)); }

.bubble {
  position: relative;
  z-index: 1;
  display: grid;
  max-width: 33cqw;
  margin: 2.2cqw 0 0 65cqw;
  padding: 0.45em 0.8em 0.55em;
  border: 1.5px solid var(--ink);
  border-radius: 1.1em 0.8em 1.2em 0.6em;
  background: var(--cream);
  box-shadow: 0 3px 10px #3a241826;
  font-size: max(0.85rem, 1.85cqw);
  line-height: 1.18;
  transform-origin: left bottom;
}

.hers::after, .yours::after {
  content: "";
  position: absolute;
  bottom: 0.9em;
  left: calc(-0.4em - 1px);
  width: 0.8em;
  height: 0.8em;
  border: solid var(--ink);
  border-width: 0 0 1.5px 1.5px;
  background: inherit;
  rotate: 45deg;
}

.yours { margin: 5cqw 64cqw 0 auto; transform-origin: right bottom; font-weight: 700; }
.yours::after { right: 1.2em; bottom: calc(-0.4em - 1px); left: auto; rotate: -45deg; }
.aside { border-color: var(--rule); font-style: italic; }
cite { color: var(--faded-ink); font-size: 0.72em; font-style: normal; font-weight: 400; letter-spacing: 0.08em; text-transform: uppercase; }
strong { color: var(--clay); font-size: 1.8em; font-style: italic; line-height: 1.05; }

@media (prefers-reduced-motion: no-preference) {
  .bubble { animation: blurt 0.3s cubic-bezier(0.3, 1.4, 0.6, 1); }
}

@keyframes blurt { from { opacity: 0; scale: 0.6; } }

/* The small layout, in app.css, moves the words above the picture. */
