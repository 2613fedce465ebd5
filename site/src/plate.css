.plate { position: relative; aspect-ratio: 1 }

/* The plate itself: dark stoneware, with a gilt rim. */
.plate::before {
  content: "";
  position: absolute;
  inset: 0;
  border-radius: 50%;
  background:
    linear-gradient(150deg, #ffffff1c, transparent 45%, #00000030),
    radial-gradient(closest-side, #101f2b 73%, #0a151e 77%, #223a4d 78.5%, #182c3c 95%,
      var(--gold) 95.3% 95.8%, #182c3c 96.1% 98.4%, var(--gold) 98.8%);
  box-shadow: 0 14px 34px #0008;
}

svg {
  position: relative;
  display: block;
  width: 100%;
  overflow: visible;
  scroll-margin-top: 12rem;
  border-radius: 12px;
  cursor: crosshair;
  touch-action: none;
  user-select: none;
  will-change: transform;
}

.shadow { fill: #000; stroke: #000; stroke-width: 0.3; stroke-linejoin: round; opacity: 0.22 }
svg:focus:not(:focus-visible) { outline: none }
svg.held { z-index: 1; cursor: grabbing }

/* It always has room for two lines, so the buttons under it don't jump. */
#advice { position: relative; display: grid; place-items: center; min-height: 2lh; font: 1.1rem / 1.2 var(--font-heading); text-align: center; text-wrap: balance }

.hint { fill: var(--indigo); font: italic 0.95px var(--font-heading) }
.hint path { fill: none; stroke: var(--indigo); stroke-width: 0.08; stroke-linecap: round; stroke-linejoin: round }

@media (width < 34rem) {
  svg { scroll-margin-top: 5.5rem }
  #advice { grid-column: 1 / -1; font-size: 0.875rem }
}
