.bolts { display: flex; gap: 0.25rem; }
.bolts button {
  display: flex;
  flex: 1 1 0;
  align-items: center;
  justify-content: start;
  gap: 0.3rem;
  min-width: 0;
  min-height: 2.5rem;
  padding: 0.2rem 0.3rem;
  border: 1.5px solid var(--rule);
  border-radius: 10px;
  color: var(--faded-ink);
  font-size: 0.82rem;
  line-height: 1.05;
  text-align: start;
  white-space: normal;
}
.bolts button[aria-pressed="true"] { border-color: var(--ink); background: var(--sand); color: var(--ink); font-weight: 700; }

@media (max-width: 360px) {
  .bolts { --swatch: 1.25rem; }
}
