// The folded napkin, lying on the guest's plate.
import ./facets { Facet }
import ./geometry
import ./guest
import ./linen
import ./motion
import ./svg

pub view Plate() {
  live pile = motion.shown.pile()
  live camera = motion.lens

  <div class="plate">
    <svg
      id="folded"
      viewBox={@camera.view_box()}
      role="img"
      aria-label="The folded napkin"
      on.click={
        _ = guest.punch(@camera.point_at(event.x / event.width, event.y / event.height).cell())
      }
    >
      <g transform="scale(1 -1)">
        for i, facet in @pile key i { <Layer number={i + 1} facet={facet}/> }
      </g>
    </svg>
  </div>
}

view Layer(number: Int, facet: Facet) {
  live holes = guest.holes.filter(hole => facet.holds(geometry.middle(hole)))

  <linen.Piece number={number} facet={facet} holes={@holes}>
    for hole in @holes key (hole.x, hole.y) {
      <g transform={svg.on_cell(hole)}><linen.Eyelet dyes={guest.current.dyes_at(hole)}/></g>
    }
  </linen.Piece>
}
