.patterns { position: absolute; width: 0; height: 0 }
.check { fill: #2f86e8; opacity: 0.08 }

.piece { fill: none; fill-rule: evenodd; stroke-linejoin: round }
.cloth { fill: var(--linen) }
.wrong-side .cloth { fill: #e9f0f7 }
.threads { stroke: var(--indigo); stroke-opacity: 0.14; stroke-width: 0.025 }
.hem { stroke: var(--indigo); stroke-width: 0.12 }
.stitches { stroke-width: 0.34; stroke-dasharray: 0.05 0.2; stroke-dashoffset: 0.025 }
.shade { stroke: #3d4248; stroke-opacity: 0.14; stroke-width: 0.24 }
.edge { stroke: #7d8590; stroke-width: 0.03 }
.eyelet { fill: none; stroke-width: 0.2 }
.ripple { fill: none; stroke-opacity: 0; animation: ripple 300ms ease-out }

@keyframes ripple { from { stroke-opacity: 0.9; stroke-width: 0.3 } to { stroke-width: 1.3 } }

@media (prefers-reduced-motion: reduce) {
  .ripple { animation: none }
}
