@import "stet/look";

@palette { color: #0f766e; gray: warm }

:root {
  --font-heading: "Iowan Old Style", Charter, Georgia, "Liberation Serif", serif;
  --paper: light-dark(#f5f2ea, #141312);
  --panel: light-dark(#fffefb, #1e1c1a);
  --empty-cell: light-dark(#efebe1, #2b2926);

  /* Red only ever means a clash, and amber a wait, so no batch has either color. */
  --clash: light-dark(#c62f2f, #ff8a80);
  --clash-wash: light-dark(#fbe6e2, #40211f);
  --wait: #e9a319;
  --wait-text: light-dark(#8a5a00, #f3bd55);
  --wait-wash: light-dark(#fdf1d6, #3a2e14);
  --hatching: repeating-linear-gradient(135deg, #e9a31966 0 2px, transparent 2px 7px);

  --batch-0: light-dark(#0f766e, #3cc4b4);
  --batch-1: light-dark(#4457c4, #93a3ff);
  --batch-2: light-dark(#a23f8f, #e995d8);
  --batch-3: light-dark(#587a14, #a9cf5c);
  --batch-4: light-dark(#1474a8, #6cc1f0);
  --batch-5: light-dark(#6f5a4b, #c9b3a1);
  --on-batch: light-dark(#fff, #141312);
  --safe-wash: light-dark(#e0f1ec, #15332f);
}

.batch-0 { --batch: var(--batch-0); }
.batch-1 { --batch: var(--batch-1); }
.batch-2 { --batch: var(--batch-2); }
.batch-3 { --batch: var(--batch-3); }
.batch-4 { --batch: var(--batch-4); }
.batch-5 { --batch: var(--batch-5); }

html, body { background: var(--paper); }

/* A blank grid's first paint brings a scroll bar, which mustn't shift the cells. */
html { scrollbar-gutter: stable; }

.page {
  display: grid;
  grid-template-columns: minmax(0, 1fr);
  gap: 1rem;
  max-width: 86rem;
  margin-inline: auto;
  padding: 1.25rem clamp(0.6rem, 2.5vw, 2rem) 2rem;
}

.masthead { display: flex; flex-wrap: wrap; align-items: center; justify-content: space-between; gap: 0.75rem 2rem; }
.masthead h1 { font-size: 2rem; }

.panel {
  --background: var(--panel);
  min-width: 0;
  padding: 1.1rem clamp(0.75rem, 2vw, 1.4rem);
  border: 1px solid var(--border);
  border-radius: 14px;
  background: var(--panel);
}

.panel h2 { font-family: var(--font-heading); font-size: 1.3rem; }
.panel hgroup { margin-bottom: 0.75rem; }
.panel hgroup p { font-size: 0.875rem; }

.pair { display: grid; grid-template-columns: minmax(0, 1fr); gap: 1rem; }

@media (min-width: 1000px) {
  .pair { grid-template-columns: minmax(0, 3fr) minmax(0, 2fr); }
  .pair.even { grid-template-columns: repeat(2, minmax(0, 1fr)); }
}

.pause-note {
  display: flex;
  align-items: center;
  justify-content: space-between;
  gap: 0.75rem;
  padding: 0.55rem 0.8rem;
  border-radius: 10px;
  background: var(--wait-wash);
  font-size: 0.875rem;
}

.pause-note button { flex: none; background: var(--wait); color: #2b1d00; font-weight: 600; }
