.controls { display: flex; flex-wrap: wrap; gap: 0.6rem 1rem }

fieldset { display: flex; flex: auto; flex-direction: row; gap: 0.4rem; margin: 0; padding: 0; border: 0 }
legend { margin-bottom: 0.3rem; padding: 0; font: italic 1rem var(--font-heading); color: var(--soft-ink) }

button {
  flex: 1 1 4.2rem;
  flex-direction: column;
  justify-content: end;
  gap: 0.1rem;
  height: 4.3rem;
  padding: 0.3rem 0.1rem;
  border: 1px solid var(--line);
  background: var(--panel);
  color: var(--ink);
  white-space: nowrap;
  touch-action: manipulation;
}

button:hover:enabled { border-color: var(--soft-ink) }
button[aria-pressed="true"]:enabled { border-color: var(--lamp); background: #3d3350; color: var(--lamp) }

/* A weekend's guests can't be changed, but their buttons still show who they are. */
button[aria-pressed="true"]:disabled { opacity: 1 }

button :global(svg) { flex: none; width: 1.6rem; height: 2.4rem }
button :global(.portrait) { width: 3rem }

/* On a phone that's on its side, each group is a row beside the picture. */
@media (32rem <= width < 70rem) and (height < 30rem) {
  .controls { flex-flow: column; justify-content: space-between; gap: 0.2rem }
  fieldset { flex: none; gap: 0.25rem; min-width: 0 }
  legend { margin-bottom: 0.1rem; font-size: 0.85rem }
  button { min-width: 0; height: clamp(2.75rem, (100svh - 7.5rem) / 3, 4.3rem); padding-inline: 0; font-size: 0.75rem }
  .weekend { min-width: 3.35rem }
  button :global(svg) { flex: 0 1 auto; min-height: 0; max-width: 100% }
}
