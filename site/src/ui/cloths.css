.goal { margin: 0; line-height: 1.3; }

.cloths { display: flex; gap: 0.15rem; }
.cloth {
  display: grid;
  grid-template-columns: minmax(0, 1fr);
  flex: 1 1 0;
  justify-items: center;
  gap: 0;
  min-width: 0;
  padding: 0.45rem 0.25rem 0.3rem;
  border-radius: 10px 10px 0 0;
  color: var(--faded-ink);
  font-size: 0.82rem;
  line-height: 1.05;
  text-align: center;
}
.cloth svg { width: 100%; max-width: 5.6rem; height: auto; margin-bottom: 0.15rem; overflow: visible; transform-origin: top; transition: scale 0.2s, rotate 0.2s; scale: 0.88; }
.cloth:hover svg { rotate: -3deg; }
.cloth[aria-pressed="true"] { background: var(--sand); color: var(--ink); font-weight: 700; }
.cloth[aria-pressed="true"] svg { scale: 1.02; }
.rod { stroke: #7c4a28; stroke-width: 4; stroke-linecap: round; }
.fold { fill: #1d0f1a; opacity: 0.18; }
.crown { fill: #f3c969; stroke: #7c4a28; stroke-width: 1.5; stroke-linejoin: round; }

.stock { display: grid; gap: 0.35rem; padding: 0.5rem 0.6rem; border-radius: 0 0 10px 10px; background: var(--sand); font-size: 0.88rem; line-height: 1.1; }
.stock p { margin: 0; }
.feared { --swatch: 2rem; display: flex; gap: 0.7rem; margin: 0; padding: 0; list-style: none; }
.feared li { display: flex; align-items: center; gap: 0.3rem; margin: 0; }
.harmless { --swatch: 1.25rem; display: flex; flex-wrap: wrap; align-items: center; gap: 0.15rem; }
.harmless span { margin-right: 0.2rem; }

@media (max-width: 900px), (max-height: 720px) {
  .cloth svg { max-width: 3.8rem; }
}
