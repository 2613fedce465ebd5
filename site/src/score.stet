// The napkin as it would be if it were opened: a score, with time across and pitch upward.
import ./crease { Crease }
import ./facets
import ./families
import ./geometry { Point }
import ./grid { Cell }
import ./guest
import ./hand
import ./harp { Harp }
import ./linen
import ./player
import ./shading
import ./svg

// The drawing's size in cells. It has room on the left for the harp.
const left = -7.0
const top = 17.0
const width = 23.4
const height = 18.0

const beats_in_a_bar = 4

fn cell_under(event: PointerEvent) -> Cell {
  scale = width / event.width
  Point(left + event.x * scale, top - event.y * scale).cell()
}

fn click(cell: Cell) {
  is_on_harp = cell.x < -1 and 0 <= cell.y < grid.side
  if is_on_harp { player.pluck_by_hand(cell.y) } else { hand.click_cell(cell) }
}

// Pointing here is only a shortcut, since every punch can also be made on the plate.
pub view Score() {
  <div
    role="presentation"
    on.pointermove={if not event.touch { hand.aim_at_cell(cell_under(event)) }}
    on.pointerleave={hand.leave(event)}
    on.click={click(cell_under(event))}
  >
    <Drawing/>
  </div>
}

view Drawing() {
  <svg
    id="score"
    viewBox="{left} {-top} {width} {height}"
    role="group"
    aria-label="The opened napkin, with {guest.holes.size.with_noun("hole", "holes")}"
  >
    <Axes/>
    <g transform="scale(1 -1)">
      <linen.Piece number={0} facet={facets.whole_cloth()} holes={[]}>
        if player.column is some(column) {
          <rect class="playhead" x={column} width="1" height={grid.side}/>
        }
        <Creases/>
      </linen.Piece>
      if hand.aim is some(spot) { <shading.Copies spot={spot}/> }
      <g>
        for hole in guest.holes key (hole.x, hole.y) { <Note cell={hole}/> }
      </g>
      <Harp/>
    </g>
  </svg>
}

view Axes() {
  for i in 0..grid.side {
    middle = F64(i) + 0.5
    <text class="pitch" class.strong={guest.tuning.is_keynote(i)} x="-0.75" y={-middle}>
      {guest.tuning.note_name(i)}
    </text>
    <text class.strong={i % beats_in_a_bar == 0} x={middle} y="0.6">{i + 1}</text>
  }
}

fn crease_lines(creases: [Crease]) -> Text {
  facets.stack(creases).map(facet => svg.outline(facet.outline)).join(" ")
}

// Cloth remembers: the creases that earlier punches were made through still show faintly.
view Creases() {
  live earlier = Set.of(guest.napkin.families.map(family => family.creases)).keys()

  <path class="crease faint" d={@earlier.map(creases => crease_lines(creases)).join(" ")}/>
  <path class="crease" d={crease_lines(hand.creases)}/>
}

view Note(cell: Cell) {
  <g class="note" class.faded={families.is_faded(cell)} transform={svg.on_cell(cell)}>
    <circle class="hole" r={linen.hole_radius}/>
    <linen.Eyelet dyes={guest.napkin.dyes_at(cell)} is_sounding={player.column == cell.x}/>
  </g>
}
