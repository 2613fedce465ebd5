svg { display: block; width: 100%; overflow: visible; user-select: none; will-change: transform }

text { fill: var(--muted-foreground); font-size: 0.42px; text-anchor: middle; dominant-baseline: central }
text.strong { fill: var(--gold); font-weight: 700 }

.crease { stroke: var(--indigo); stroke-width: 0.06; opacity: 0.65 }
.crease.faint { stroke-width: 0.04; opacity: 0.28 }
.playhead { fill: #f5bd3d; opacity: 0.35 }
.note { transition: opacity 150ms }
.note.faded { opacity: 0.15 }
.hole { fill: #132a2a }

@media (width < 34rem) {
  /* That leaves room above it for a notice. */
  svg { scroll-margin-top: 4.5rem }
  text { font-size: 0.58px }
}
