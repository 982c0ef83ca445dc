text { fill: var(--ink); font-size: 100px; text-anchor: middle }
.who { font-weight: 700 }
.is-marked .kept { opacity: 0.4 }

@media (prefers-reduced-motion: no-preference) {
  .sliver { transition: transform 1.2s calc(var(--order) * 80ms) ease-in-out }
  .kept { transition: transform 0.8s 0.3s ease-in-out, opacity 0.8s }
}
