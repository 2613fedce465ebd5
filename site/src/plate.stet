// The folded napkin, lying on the guest's plate.
import ./advice
import ./facets { Facet }
import ./geometry
import ./guest
import ./hand
import ./linen
import ./motion
import ./napkin { Napkin }
import ./player
import ./shading
import ./svg

pub view Plate() {
  live pile = if hand.planned is none { motion.shown.pile() } else { facets.stack(hand.creases) }

  <div class="plate">
    <svg
      id="folded"
      class.held={hand.pull is not none}
      viewBox={motion.lens.view_box()}
      role="application"
      tabindex="0"
      aria-label="The folded napkin. Arrows aim, Shift and arrows fold, and Enter confirms."
      on.keydown={hand.press_key(event)}
      on.blur={if hand.pull is not none { hand.let_go() }}
      on.pointerdown={hand.touch(event)}
      on.pointermove={hand.move(event)}
      on.pointerup={hand.lift(event)}
      on.pointercancel={hand.let_go()}
      on.pointerleave={hand.leave(event)}
    >
      <g transform="scale(1 -1)" pointer-events="none">
        <g class="shadow" transform="translate(0.05 -0.2)">
          for i, facet in @pile key i { <path d={svg.outline(facet.corners())}/> }
        </g>
        for i, facet in @pile key i { <Layer number={i + 1} facet={facet}/> }
        if guest.napkin == Napkin() and motion.is_settled and hand.pull is none { <DragHint/> }
        if motion.is_settled and hand.planned is none {
          <shading.Shades/>
          if hand.aim is some(spot) { <shading.Sight spot={spot}/> }
        }
      </g>
    </svg>
  </div>
}

// A fold line and an arrow, as in a book of origami.
view DragHint() {
  <g class="hint">
    <path d="M 8 0 V 16" stroke-dasharray="0.35 0.3"/>
    <path d="M 0.2 8 Q 8 13.5 15.7 8 m -0.95 0.1 l 0.95 -0.1 l -0.35 0.9"/>
    <circle cx="0.2" cy="8" r="0.36"/>
    <text transform="translate(0.9 6.8) scale(1 -1)">"Drag to fold"</text>
  </g>
}

pub view Advice() {
  <p id="advice" role="status">
    if hand.pull is some(pull) {
      {advice.on_folding(guest.napkin, pull)}
    } else if hand.aim is some(spot) {
      {advice.on_punching(guest.napkin, guest.tuning, spot)}
    } else {
      {advice.next_step(guest.napkin, guest.tuning)}
    }
  </p>
}

view Layer(number: Int, facet: Facet) {
  live holes = guest.holes.filter(hole => facet.holds(geometry.middle(hole)))

  <linen.Piece number={number} facet={facet} holes={@holes}>
    for hole in @holes key (hole.x, hole.y) {
      <g transform={svg.on_cell(hole)}>
        <linen.Eyelet dyes={guest.napkin.dyes_at(hole)} is_sounding={player.column == hole.x}/>
      </g>
    }
  </linen.Piece>
}
