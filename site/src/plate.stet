// The folded napkin, lying on the guest's plate.
import ./camera { Camera }
import ./facets
import ./guest
import ./linen

pub view Plate() {
  live pile = facets.stack(guest.current.creases)

  <div class="plate">
    <svg
      id="folded"
      viewBox={Camera.framing(@pile).view_box()}
      role="img"
      aria-label="The folded napkin"
    >
      <g transform="scale(1 -1)">
        for i, facet in @pile key i { <linen.Piece number={i + 1} facet={facet} holes={[]}/> }
      </g>
    </svg>
  </div>
}
