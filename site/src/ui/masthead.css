header { display: flex; flex-wrap: wrap; align-items: center; gap: 0.3rem 0.7rem; padding: 0.6rem 0 0.2rem 0.9rem; }
h1 { margin: 0 auto 0 0; font-size: 1.9rem; line-height: 1.2; letter-spacing: -0.01em; }
h1 em { color: var(--clay); }
nav { background: var(--sand); }

.tools, form, label { display: flex; flex-direction: row; align-items: center; gap: 0.3rem; width: auto; margin: 0; }
input { width: 4.2rem; padding-inline: 0.3rem; text-align: center; }

@media (max-width: 900px) {
  header { padding-right: 0.9rem; }
  h1 { font-size: 1.5rem; }
}

@media (max-width: 600px) {
  header { justify-content: space-between; }
  nav, form { order: 1; }
}
