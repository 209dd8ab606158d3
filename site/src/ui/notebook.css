h2 { display: flex; align-items: baseline; justify-content: space-between; }
small { color: var(--ink); font-size: 1rem; font-style: normal; font-weight: 700; }
ol { margin: 0; padding: 0; list-style: none; }
li { margin: 0; border-top: 1px solid var(--rule); }
button { display: flex; align-items: center; justify-content: start; gap: 0.5rem; width: 100%; padding: 0.25rem 0.3rem; font-size: 0.88rem; line-height: 1.15; text-align: start; }
button:hover, button[aria-pressed="true"] { background: var(--sand); }
.ordinal { font-weight: 700; }
p { margin: 0; color: var(--faded-ink); font-size: 0.92rem; line-height: 1.25; }
