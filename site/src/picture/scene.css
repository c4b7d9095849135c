svg {
  display: block;
  width: 100%;
  font-family: var(--font-heading);
  stroke-linecap: round;
  stroke-linejoin: round;
  touch-action: none;
  user-select: none;
  -webkit-user-select: none;
}

.sleeper { cursor: grab }
#pump, #clock, #basket, .aiming { cursor: pointer }
.holding, .holding .sleeper { cursor: grabbing }
.untouchable { pointer-events: none }

.sleeper:focus:not(:focus-visible) { outline: none }
