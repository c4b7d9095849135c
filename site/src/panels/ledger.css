dl { display: block; margin: 0 0 0.6rem; font-variant-numeric: tabular-nums }
dl > div { display: flex; justify-content: space-between; align-items: baseline; padding: 0.1rem 0 }
dt, dd { margin: 0; font-size: 1rem; color: inherit }

.total { margin-top: 0.3rem; border-top: 1px solid var(--soft-ink); color: var(--lamp) }
.total dd { font-size: 1.5rem; font-weight: 600 }

p { margin: 0.2rem 0 0; font-size: 0.8rem; color: var(--soft-ink) }
.scale { display: flex; align-items: center; gap: 0.5rem }

/* These are the colors in picture/cutaway.stet. */
.scale span {
  position: relative;
  flex: 1;
  height: 0.55rem;
  border-radius: 1rem;
  outline: 1px solid var(--line);
  background: linear-gradient(to right, rgb(40 38 88), rgb(160 62 120), rgb(240 120 84), rgb(255 208 104));
}

/* This marks the pressure above which a patch strains. */
.scale:has(b) { margin-top: 1.2rem }
.scale b { position: absolute; bottom: -0.2rem; padding-bottom: 0.95rem; translate: -50%; line-height: 1; color: var(--ink) }
.scale b::after { content: ""; position: absolute; bottom: 0; left: calc(50% - 1px); width: 2px; height: 0.95rem; background: var(--ink) }
