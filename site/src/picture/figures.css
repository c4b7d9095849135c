.snore text {
  font: italic bold 30px var(--font-heading);
  fill: #dcd8ff;
  pointer-events: none;
}

@media (prefers-reduced-motion: no-preference) {
  .snore text { animation: snore 3.6s linear infinite }
  .tail { animation: wag 0.9s ease-in-out infinite alternate }
}

@keyframes snore {
  from { opacity: 0; transform: scale(0.8) }
  25% { opacity: 0.9 }
  to { opacity: 0; transform: translate(14px, -40px) scale(1.35) }
}

@keyframes wag {
  to { transform: rotate(-18deg) }
}
