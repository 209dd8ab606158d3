h2 { margin-bottom: 0.6rem; font-size: 1.6rem; outline: none; }
p, li { line-height: 1.3; }
ol { display: grid; gap: 0.5rem; padding-left: 1.3rem; }
.legend { display: grid; gap: 0.4rem; padding: 0.7rem; border-radius: 10px; background: var(--sand); font-size: 0.92rem; }
.legend li { display: flex; align-items: center; gap: 0.6rem; margin: 0; }
.legend :global(svg) { flex: none; width: 2.2rem; height: 2.2rem; stroke-linecap: round; }
