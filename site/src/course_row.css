.tile { display: grid; grid-template: "number picture" "times picture" / auto minmax(0, 3rem); align-items: center; gap: 0 0.25rem; line-height: 1.2 }
.tile b { grid-area: number; font: 1.25rem / 1.2 var(--font-heading) }
small { grid-area: times; font-size: 0.75rem }
.picture { grid-area: picture; position: relative }
.sounding { border-radius: 3px; box-shadow: 0 0 0 2px #f5bd3d, 0 0 0.6rem #f5bd3d }

/* The picture is 18 cells wide, with its margins. */
.needle { position: absolute; inset: 0 auto 0 0; width: calc(100% / 18); background: #b06e00; opacity: 0.75; will-change: translate }

#place-card { display: none }

@media (width < 34rem) {
  .tile { grid-template: "number times" "picture picture" / 1fr auto; width: 100% }
  .tile b { font-size: 1rem; text-align: start }

  #place-card { grid-area: 3 / 2; display: grid; align-self: start; margin: 0.75rem 0 0; color: var(--muted-foreground); font-size: 0.75rem; line-height: 1.2; text-align: center }
  #place-card b { color: var(--gold); font: 1.6rem / 1.1 var(--font-heading) }
}
