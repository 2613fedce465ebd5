path { stroke-linecap: round }

.sour rect { fill: #ff8f80; opacity: 0.36 }
.sour path { stroke: #a82622; stroke-width: 0.045; opacity: 0.6 }
.tart rect { fill: #ffdf7e; opacity: 0.42 }
.tart path { stroke: #a36f00; stroke-width: 0.08; opacity: 0.7 }

.legend, .legend span { display: flex; align-items: center; gap: 0.3rem; font-size: 0.8rem }
.legend { gap: 0.6rem }
.legend svg { width: 1.1rem; border-radius: 3px; background: var(--linen) }

.sight { stroke: #16222e; stroke-width: 0.07 }
.copy { fill-opacity: 0.3; stroke-width: 0.09; stroke-dasharray: 0.15 0.085 }
.link { fill: none; stroke-width: 0.08 }
.link.old { stroke: #b3201c }
.link.own { stroke: #a36f00; stroke-dasharray: 0.01 0.16 }
