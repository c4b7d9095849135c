@import "stet/look";

@palette { color: #ffc877 }

:root {
  --font-heading: "Iowan Old Style", "Palatino Linotype", Georgia, "Liberation Serif", serif;
  --radius: 10px;
  --night: #14132b;
  --panel: #1f1d3f;
  --line: #3b376b;
  --ink: #f4eee2;
  --soft-ink: #b4aed6;
  --lamp: #ffc877;
}

html, body { background: var(--night) }

main {
  display: grid;
  grid-template-columns: minmax(0, 1fr) 18rem;
  gap: 0.8rem 1rem;
  /* The picture keeps its shape, so this is what leaves room for the controls in a short window. */
  max-width: max(62rem, (100dvh - 12.5rem) * 12 / 7 + 21rem);
  margin: 0 auto;
  padding: 1rem;
  background: none;
  color: var(--ink);
}

main > header {
  grid-column: 1 / -1;
  display: flex;
  flex-wrap: wrap;
  align-items: baseline;
  gap: 0 1.2rem;
}

h1 { font-size: clamp(1.6rem, 4vw, 2.2rem); color: var(--lamp) }
main > header p { font: italic 1.1rem var(--font-heading); color: var(--soft-ink) }

.bedroom { display: grid; gap: 0.6rem; align-content: start }
.stage { position: relative; overflow: hidden; border-radius: 14px }

.caption {
  position: absolute;
  inset: auto 0 0;
  display: flex;
  flex-wrap: wrap;
  justify-content: space-between;
  gap: 0 1rem;
  padding: 0.35rem 1rem 0.35rem 15%;
  font-variant-numeric: tabular-nums;
  pointer-events: none;
}

.caption p { font-size: 0.95rem }
#reading { color: var(--lamp) }

/* The picture sets the height of the row, and the panels fit beside it. */
aside { display: flex; flex-direction: column; gap: 0.8rem; contain: size }

.panel { padding: 0.8rem 1rem; border-radius: 14px; background: var(--panel) }
.panel h2 { display: flex; justify-content: space-between; align-items: baseline; margin-bottom: 0.4rem; font: bold 1.3rem var(--font-heading) }
.panel h2 small { font: italic 1rem var(--font-heading); color: var(--soft-ink) }

dialog, .toast { border: 1px solid var(--line); background: var(--panel); color: var(--ink) }
dialog button:not(.primary) { border-color: var(--line); background: var(--night) }
dialog::backdrop { background: #14132b70 }

@media (width < 62rem) {
  main { grid-template-columns: minmax(0, 1fr) }
  aside { contain: none }
  .caption { position: static; padding-left: 1rem; background: #35233a }

  /* There is room for one line, and a second would move the buttons. */
  .caption p { white-space: nowrap }
  .caption p:has(+ p) { display: none }
}

@media (width < 36rem) {
  .stage { margin-inline: -1rem; border-radius: 0 }
}
