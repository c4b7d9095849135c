section { display: flex; flex: 1; flex-direction: column; min-height: 0 }
[role="log"] { overflow-y: auto; overflow-anchor: none; scrollbar-width: thin }

ol { margin: 0; padding: 0; list-style: none }
li { display: grid; grid-template-columns: 3.9rem 1fr; align-items: baseline; margin: 0; padding: 0.3rem 0; border-top: 1px solid #ffffff10 }
time { font-size: 0.75rem; font-variant-numeric: tabular-nums; color: var(--soft-ink) }
.sore { color: #ffab9b }

@media (width < 62rem), (width < 70rem) and (height < 30rem) {
  [role="log"] { max-height: 14rem }
}
