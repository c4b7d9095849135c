.caption {
  display: flex;
  justify-content: space-between;
  gap: 0 1rem;
  padding: 0.25rem 1rem;
  background: #35233a;
  font-variant-numeric: tabular-nums;
}

/* There is room for one line, and a second would move the buttons. */
.caption p { margin: 0; font-size: 0.95rem; white-space: nowrap }
#reading { color: var(--lamp) }

/* A notice lies over the stage, so that it moves nothing. */
.notice { position: absolute; inset: auto auto 0.15rem 0.5rem }

.notice p {
  padding: 0.1em 0.5em;
  border-radius: 6px;
  background: var(--lamp);
  color: var(--night);
  font-size: min(0.95rem, 4cqw);
  line-height: 1.4;
}

/* A notice takes the hint's place. If there's little room, the reading keeps just its chamber. */
.caption:has(.notice:not(.on-wall) p) > p:not(#reading) { visibility: hidden }
@container (width < 37rem) {
  .caption:has(.notice:not(.on-wall) p) #reading span { display: none }
}

/* In a small window the reading replaces the hint, on the left, so a notice goes on the right. */
@media (width < 62rem), (width < 70rem) and (height < 30rem) {
  .caption p:has(+ p) { display: none }
  .notice { inset: auto 0.5rem 0.15rem auto }
}

/* A phone on its side has little height to spare. */
@media (32rem <= width < 70rem) and (height < 30rem) {
  .caption { padding-block: 0.15rem }
}

/* This strip is above the pump, and further left than anyone can reach, even by a tail. */
.notice.on-wall { inset: 2.2rem auto auto 0.3cqw; width: 10.6cqw; height: calc(35cqw - 2.2rem) }

.notice.on-wall p {
  position: sticky;
  top: 0.4rem;
  padding: 0.3em 0.2em;
  font-size: min(0.95rem, 2.2cqw);
  text-align: center;
  white-space: normal;
}
