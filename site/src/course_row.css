.tile { display: grid; grid-template: "number picture" "times picture" / auto minmax(0, 3rem); align-items: center; gap: 0 0.25rem; line-height: 1.2 }
b { grid-area: number; font: 1.25rem / 1.2 var(--font-heading) }
small { grid-area: times; font-size: 0.75rem }
.picture { grid-area: picture; position: relative }

@media (width < 34rem) {
  .tile { grid-template: "number times" "picture picture" / 1fr auto; width: 100% }
  b { font-size: 1rem; text-align: start }
}
