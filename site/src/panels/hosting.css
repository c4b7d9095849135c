.standing {
  position: absolute;
  inset: 0 0 auto;
  display: flex;
  justify-content: space-between;
  gap: 0.5rem;
  padding: 0.25rem 1rem;
  background: var(--panel);
  font-size: 1.05rem;
  white-space: nowrap;
  pointer-events: none;
}

p { margin: 0 }
b, #score, #tin span { color: var(--lamp) }
#tin :global(svg) { display: inline; width: 1.15em; height: 1.15em; vertical-align: -0.2em }
.used { opacity: 0.25 }

.how-to { max-width: none; font-size: 0.875rem; line-height: 1.35 }

/* The picture is much smaller on a phone. */
@media (width < 44rem), (height < 30rem) {
  .standing { padding: 0.05rem 0.6rem; font-size: 0.8rem }
}
