svg {
  display: block;
  width: 100%;
  font-family: var(--font-heading);
  stroke-linecap: round;
  stroke-linejoin: round;
  touch-action: none;
  user-select: none;
  -webkit-user-select: none;
}

.sleeper { cursor: grab }
#pump, #clock, #basket, .aiming { cursor: pointer }
.holding, .holding .sleeper { cursor: grabbing }
.untouchable { pointer-events: none }

.sleeper:focus:not(:focus-visible) { outline: none }

/* On a phone that's on its side, the picture is most of the screen, so a swipe on it scrolls.
   Scene's touchmove handler prevents that while something is being held. */
@media (32rem <= width < 70rem) and (height < 30rem) {
  svg { touch-action: pan-y }
}
