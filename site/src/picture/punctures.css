.jet path { fill: none; stroke: #f1faff; stroke-width: 3.5; stroke-dasharray: 7 13; opacity: 0.85 }
.jet text { font-size: 22px; font-style: italic; text-anchor: middle; fill: #f1faff; stroke: #16395a; stroke-width: 4; paint-order: stroke }

.strain rect { fill: #ff5d6c; stroke: #fff3e0; stroke-width: 2.5 }
.strain path { stroke: #fff3e0; stroke-width: 4 }

@media (prefers-reduced-motion: no-preference) {
  .jet path { animation: hiss 0.3s linear infinite }
  .strain > g { animation: bulge 0.18s ease-in-out infinite alternate }
}

@keyframes bulge {
  to { transform: translateY(-3px) scale(1.15, 1.3) }
}

@keyframes hiss {
  to { stroke-dashoffset: -20 }
}
