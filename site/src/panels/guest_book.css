h2 { font: bold 1.45rem var(--font-heading); color: var(--lamp) }
h3 { margin: 0; font-size: 1rem }

ul { display: grid; gap: 1rem; margin: 1rem 0; padding: 0; list-style: none }
li { display: grid; grid-template-columns: 5.2rem 1fr; gap: 0.9rem; align-items: center }

.verdict { display: grid; grid-template-columns: repeat(3, 1fr); margin-top: 0.6rem; padding: 0.5rem; border-radius: var(--radius); background: var(--night); text-align: center }
.verdict strong { grid-column: 1 / -1; font: bold 1.7rem var(--font-heading); color: var(--lamp) }
.verdict p { margin: 0; color: var(--soft-ink) }
.verdict b { display: block; color: var(--ink) }

.stars { margin-left: 0.6rem; letter-spacing: 0.1em; color: var(--lamp) }
.unrated { display: inline-block; margin-left: 0.3rem; font-size: 0.85rem; font-weight: normal; color: var(--lamp) }
.left, .lost-sleep { white-space: nowrap }
q { display: block; font: italic 1.15rem var(--font-heading) }
small { color: var(--soft-ink) }

/* A long book scrolls. Its buttons have the focus, so if they were out of sight it would open at
   its end. */
footer { position: sticky; bottom: 0; margin: 0; padding-block: 0.6rem 1.2rem; background: var(--panel) }

@media (32rem <= width < 70rem) and (height < 30rem) {
  ul { gap: 0.6rem; margin-block: 0.6rem }
  li { grid-template-columns: 3.6rem 1fr }
  footer { padding-block: 0.5rem }
}
