.chamber-numbers { font: 600 27px var(--font-sans); text-anchor: middle; fill: var(--ink) }

/* The picture is much smaller on a phone. */
@media (width < 44rem), (height < 30rem) {
  .chamber-numbers { font-size: 42px }
}
