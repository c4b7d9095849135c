@import "stet/look";

@palette { color: #ffc877 }

:root {
  --font-heading: "Iowan Old Style", "Palatino Linotype", Georgia, "Liberation Serif", serif;
  --radius: 10px;
  --night: #14132b;
  --panel: #1f1d3f;
  --line: #3b376b;
  --ink: #f4eee2;
  --soft-ink: #b4aed6;
  --lamp: #ffc877;
}

html, body { background: var(--night) }

main {
  display: grid;
  grid-template-columns: minmax(0, 1fr) 18rem;
  gap: 0.8rem 1rem;
  /* The picture keeps its shape, so this is what leaves room for the controls in a short window. */
  max-width: max(62rem, (100dvh - 14.5rem) * 12 / 7 + 21rem);
  margin: 0 auto;
  padding: 1rem;
  background: none;
  color: var(--ink);
}

main > header {
  grid-column: 1 / -1;
  display: flex;
  flex-wrap: wrap;
  align-items: baseline;
  gap: 0 1.2rem;
}

h1 { font-size: clamp(1.6rem, 4vw, 2.2rem); color: var(--lamp) }
main > header p { font: italic 1.1rem var(--font-heading); color: var(--soft-ink) }

.bedroom { display: grid; gap: 0.6rem; align-content: start }
.stage { position: relative; container-type: inline-size; overflow: clip; border-radius: 14px }

/* The picture sets the height of the row, and the panels fit beside it. */
aside { display: flex; flex-direction: column; gap: 0.8rem; contain: size }

.panel { padding: 0.8rem 1rem; border-radius: 14px; background: var(--panel) }
.panel h2 { display: flex; justify-content: space-between; align-items: baseline; margin-bottom: 0.4rem; font: bold 1.3rem var(--font-heading) }
.panel h2 small { font: italic 1rem var(--font-heading); color: var(--soft-ink) }

dialog { border: 1px solid var(--line); background: var(--panel); color: var(--ink) }
dialog { padding-bottom: 0 }
dialog button:not(.primary) { border-color: var(--line); background: var(--night) }
dialog::backdrop { background: #14132b70 }

@media (width < 62rem), (width < 70rem) and (height < 30rem) {
  main { grid-template-columns: minmax(0, 1fr) }
  aside { contain: none }
}

@media (width < 36rem) {
  .stage { margin-inline: -1rem; border-radius: 0 }
}

/* A phone on its side has the buttons beside the picture, and the panels below the first screen. */
@media (32rem <= width < 70rem) and (height < 30rem) {
  main {
    /* The picture is as large as it can be, with room for the buttons and for its caption. */
    grid-template-columns: min(100% - 13.5rem, (100svh - 2.7rem) * 12 / 7) minmax(0, 1fr);
    grid-template-rows: auto 1fr;
    gap: 0.2rem 0.5rem;
    padding: 0.4rem;
  }

  main > header { grid-column: 2 }
  main > header p { display: none }
  h1 { font-size: 1.05rem }

  .bedroom { display: contents }
  .stage { grid-area: 1 / 1 / 3; align-self: start; margin: 0; border-radius: 14px }

  aside { grid-column: 1 / -1; flex-flow: row wrap; gap: 0.5rem; margin-top: 0.3rem }
  .panel { flex: 1 }
  .how-to { flex-basis: 100% }

  dialog { width: 34rem; padding-top: 0.8rem }
}
