.jet path { fill: none; stroke: #f1faff; stroke-width: 3.5; stroke-dasharray: 7 13; opacity: 0.85 }
.jet text { font-size: 22px; font-style: italic; text-anchor: middle; fill: #f1faff; stroke: #16395a; stroke-width: 4; paint-order: stroke }

@media (prefers-reduced-motion: no-preference) {
  .jet path { animation: hiss 0.3s linear infinite }
}

@keyframes hiss {
  to { stroke-dashoffset: -20 }
}
