.verdict { display: grid; gap: 0.4rem; overflow: hidden; padding: 0 1rem 1rem; border: 1px solid var(--rule); border-radius: 14px; background: var(--cream); text-align: center; }
.verdict > svg { width: calc(100% + 2rem); max-width: none; height: auto; margin: 0 -1rem 0.3rem; }
h2 { margin: 0; font-size: 1.5rem; }
p { margin: 0; line-height: 1.25; }
.price strong { font-size: 2rem; }
.price del { color: var(--faded-ink); font-size: 1.2rem; }
.evidence { font-size: 0.92rem; text-align: start; }
.onward { display: grid; gap: 0.4rem; margin-top: 0.4rem; }
.onward > button { width: 100%; }
.onward > div { display: flex; flex-wrap: wrap; justify-content: space-around; gap: 0.5rem; margin-top: 0.2rem; }
