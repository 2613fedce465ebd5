.wood, .grain, .inlay { fill: none; stroke-linecap: round; stroke-linejoin: round }
.wood { stroke: #874c1f; stroke-width: 0.7 }
.pillar { stroke-width: 0.5 }
.grain { stroke: #b06e32; stroke-width: 0.44 }
.inlay { stroke: #f0cf86; stroke-width: 0.055 }

.string line { stroke: #e8e2d0; stroke-width: 0.035; opacity: 0.75 }
.keynote line { stroke: var(--gold); stroke-width: 0.06; opacity: 1 }
.strings:focus { outline: none }
.strings:focus-visible .chosen line { stroke: #fff; stroke-width: 0.18; opacity: 1 }
.blur { opacity: 0; animation: die-away 1.3s ease-out, quiver 65ms 20 alternate }

@keyframes die-away { from { opacity: 1 } to { transform: scaleY(0.1) } }
@keyframes quiver { to { scale: 1 0.55 } }

@media (prefers-reduced-motion: reduce) {
  .blur { animation: none }
}
