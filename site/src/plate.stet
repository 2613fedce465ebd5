// The folded napkin, lying on the guest's plate.
import ./facets { Facet }
import ./geometry
import ./guest
import ./hand
import ./linen
import ./motion
import ./svg

pub view Plate() {
  live pile = match hand.planned {
    some(next) => facets.stack(guest.current.creases + [next])
    none => motion.shown.pile()
  }

  <div class="plate">
    <svg
      id="folded"
      class.held={hand.pull is not none}
      viewBox={motion.lens.view_box()}
      role="img"
      aria-label="The folded napkin"
      on.pointerdown={hand.touch(event)}
      on.pointermove={hand.move(event)}
      on.pointerup={hand.lift(event)}
      on.pointercancel={hand.let_go()}
      on.pointerleave={hand.leave()}
    >
      <g transform="scale(1 -1)" pointer-events="none">
        for i, facet in @pile key i { <Layer number={i + 1} facet={facet}/> }
      </g>
    </svg>
  </div>
}

view Layer(number: Int, facet: Facet) {
  live holes = guest.holes.filter(hole => facet.holds(geometry.middle(hole)))

  <linen.Piece number={number} facet={facet} holes={@holes}>
    for hole in @holes key (hole.x, hole.y) {
      <g transform={svg.on_cell(hole)}><linen.Eyelet dyes={guest.current.dyes_at(hole)}/></g>
    }
  </linen.Piece>
}
