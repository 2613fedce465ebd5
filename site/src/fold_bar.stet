// The buttons that fold the napkin in half and open it again.
import ./crease { Heading }
import ./folding
import ./guest

// `flap` is the half that moves, as it's drawn on the button.
table Half  | heading: Heading | label: Str                       | flap: Str {
  left      | :east            | "Fold left over right"           | "M 2 2 H 11 V 20 H 2 Z"
  top       | :south           | "Fold top over bottom"           | "M 2 2 H 20 V 11 H 2 Z"
  top_left  | :south_east      | "Fold the top left corner down"  | "M 2 2 H 20 L 2 20 Z"
  top_right | :south_west      | "Fold the top right corner down" | "M 2 2 H 20 V 20 Z"
}

pub view FoldBar() {
  live is_open = guest.napkin.creases.is_empty()

  <div class="bar">
    <span class="muted wide-only">"Fold in half"</span>
    for half in Half.all { <HalfButton half={half}/> }
    <button class="end" disabled={@is_open} on.click={guest.unfold()}>"Unfold once"</button>
    <button disabled={@is_open} on.click={guest.open()}>"Open it"</button>
  </div>
}

view HalfButton(half: Half) {
  live crease = folding.halving(guest.napkin.creases, half.heading)

  <button
    class="icon"
    aria-label={half.label}
    data-tip={half.label}
    disabled={@crease is none}
    on.click={if @crease is some(next) { guest.fold(next) }}
  >
    <svg
      viewBox="0 0 22 22"
      width="22"
      height="22"
      aria-hidden="true"
      stroke="currentColor"
      stroke-linejoin="round"
    >
      <rect x="2" y="2" width="18" height="18" fill="currentColor"/>
      <path d={half.flap} fill="#1d3b3a"/>
    </svg>
  </button>
}
