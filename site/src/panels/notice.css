.notice { position: absolute; inset: auto auto 0.15rem 0.5rem }

.notice p {
  padding: 0.1em 0.5em;
  border-radius: 6px;
  background: var(--lamp);
  color: var(--night);
  font-size: min(0.95rem, 4cqw);
  line-height: 1.4;
}

/* Here the caption has its reading on the left. */
@media (width < 62rem), (width < 70rem) and (height < 30rem) {
  .notice { inset: auto 0.5rem 0.15rem auto }
}

/* This strip is above the pump, and further left than anyone can reach, even by a tail. */
.notice.on-wall { inset: 2.2rem auto auto 0.3cqw; width: 10.6cqw; height: calc(35cqw - 2.2rem) }

.notice.on-wall p {
  position: sticky;
  top: 0.4rem;
  padding: 0.3em 0.2em;
  font-size: min(0.95rem, 2.2cqw);
  text-align: center;
  white-space: normal;
}
