@import "stet/look";

@palette { color: #0f5f8f; gray: cool }

:root {
  --radius: 10px;
  --font-heading: "Iowan Old Style", "Palatino Linotype", Charter, Georgia, serif;
  --paper: #eef3f6;
  --panel: #fff;
  --chart: #f5f9fc;
  --water: #cfe2ef;
  --zone-opacity: 0.15;
  --navy: #0d2c45;
  --signal: #ffc233;
  --run: #2b6f9e;
  --trace: #6b35c9;
  --actual: var(--navy);
  --good: #0d7f68;
  --bad: #c73a2c;
  --luck: #b26a00;
}

@media screen and (prefers-color-scheme: dark) {
  :root {
    --paper: #0b141c;
    --panel: #13202b;
    --chart: #0e1a24;
    --water: #24445c;
    --zone-opacity: 0.28;
    --run: #7db8e0;
    --trace: #c9a8ff;
    --actual: var(--signal);
    --good: #4fd1b0;
    --bad: #ff8574;
    --luck: #ffc233;
  }
}

body { background: var(--paper) }
h1, h2 { font-family: var(--font-heading); letter-spacing: -0.01em }
h1, h2, h3, p, dl, dd, figure, blockquote { margin: 0 }

.page {
  display: grid;
  grid-template-columns: minmax(0, 1fr);
  gap: 0.75rem;
  max-width: 80rem;
  margin: 0 auto;
  padding: 0.75rem 1rem 1.5rem;
}

.panel {
  --background: var(--panel);
  display: grid;
  grid-template-columns: minmax(0, 1fr);
  align-content: start;
  gap: 0.75rem;
  padding: 1rem 1.25rem;
  border: 1px solid var(--border);
  border-radius: 14px;
  background: var(--panel);
}

/* A table's first column is sorted as a number, but reads as a name. */
.panel table :is(th, td):first-child { text-align: start }

.panel h2 { font-size: 1.25rem }

.eyebrow {
  color: var(--muted-foreground);
  font-size: 0.72rem;
  font-weight: 600;
  letter-spacing: 0.08em;
  text-transform: uppercase;
}

.panel hgroup { display: grid; gap: 0.1rem }

.legend {
  display: flex;
  flex-wrap: wrap;
  justify-content: center;
  gap: 0.1rem 1.25rem;
  margin-top: 0.4rem;
  font-size: 0.78rem;
}

.legend span { display: flex; align-items: center; gap: 0.4rem }

.legend span::before {
  content: "";
  width: 1rem;
  height: 3px;
  background: var(--key);
  forced-color-adjust: none;
  print-color-adjust: exact;
}

/* A short list of names, each with a number at the end of its line. */
.figures { display: grid; gap: 0; font-size: 0.9rem }

.figures div {
  display: flex;
  justify-content: space-between;
  gap: 1rem;
  padding: 0.3rem 0;
  border-top: 1px solid var(--border);
}

.figures dd { font-weight: 700; white-space: nowrap }

.verdict-earned { --tone: var(--good) }
.verdict-unlucky, .verdict-fair_caution { --tone: var(--run) }
.verdict-lucky, .verdict-too_cautious, .verdict-wasted_wait { --tone: var(--luck) }
.verdict-misjudged { --tone: var(--bad) }

/* A label that's drawn as a button. Its radio stays in place for the keyboard, but isn't seen. */
.choice { position: relative; cursor: pointer }

.choice input {
  position: absolute;
  inset: 0;
  width: 100%;
  height: 100%;
  margin: 0;
  opacity: 0;
  cursor: inherit;
}

.choice:has(:focus-visible) { outline: 2px solid var(--ring); outline-offset: 2px }

@media (max-width: 40rem) {
  .page { gap: 0.625rem; padding: 0.625rem 0.5rem 2rem }
  .panel { padding: 0.875rem 0.75rem }
}
