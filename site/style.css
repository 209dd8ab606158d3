@import "stet/look";

@palette { color: #a8401c; gray: warm }

:root {
  color-scheme: light;
  --font-sans: "Iowan Old Style", "Palatino Linotype", Palatino, Georgia, "Liberation Serif", serif;
  --font-heading: var(--font-sans);
  --font-size: 1rem;
  --radius: 10px;
  --paper: #fbf3e2;
  --cream: #fffaf0;
  --ink: #3a2418;
  --faded-ink: #6b503c;
  --rule: #dcc7a3;
  --clay: #a8401c;
  --red-chalk: #d0001a;
  --background: var(--paper);
  --foreground: var(--ink);
  --card: var(--cream);
  --popover: var(--cream);
  --sand: #f4e6ca;
  --border: var(--rule);
  --secondary: var(--sand);
  --accent: light-dark(#fbe5b8, #3a2418);
  --muted-foreground: var(--faded-ink);
}

h2 { margin: 0 0 0.25rem; color: var(--clay); font-size: 1.15rem; font-style: italic; line-height: 1.2; }

/* A prompt keeps room for two lines, so that the buttons below it stay where they are. */
.prompt { min-height: 2lh; margin: 0 0 0.4rem; font-size: 0.92rem; line-height: 1.25; }
.buttons { display: flex; flex-wrap: wrap; gap: 0.4rem; }
.buttons > :first-child:not(.icon) { flex: auto; }
section > .buttons + .buttons { margin-top: 0.4rem; }
section:focus { outline: none; }

.dye-indigo { --dye: #27399b; }
.dye-scarlet { --dye: #d62a1e; }
.dye-gold { --dye: #eda500; }
.dye-emerald { --dye: #1c8a3c; }
.dye-violet { --dye: #8d35b5; }
.dye-turquoise { --dye: #12b0c9; }
.dye-pink { --dye: #f56fae; }
