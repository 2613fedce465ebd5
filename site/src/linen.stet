// Draws the cloth itself.
import ./facets { Facet }
import ./geometry
import ./grid { Cell }
import ./napkin { Dye }
import ./svg

pub const hole_radius = 0.3

const grid_lines = List
  .filled_by(grid.side - 1, i => { "M {i + 1} 0 v {grid.side} M 0 {i + 1} h {grid.side}" })
  .join(" ")

// The patterns that both drawings are filled with. A page needs these once.
pub view Patterns() {
  <svg class="patterns" aria-hidden="true">
    <defs>
      <pattern id="gingham" width="2" height="2" patternUnits="userSpaceOnUse">
        <rect class="check" width="1" height="2"/>
        <rect class="check" width="2" height="1"/>
      </pattern>
    </defs>
  </svg>
}

// One facet, with its holes cut right through so that the layers below show. `number` has to be
// unique on the page.
pub view Piece(number: Int, facet: Facet, holes: [Cell], children: view()) {
  live edge = svg.outline(facet.outline)
  live cut = @edge + holes.map(hole => svg.circle(geometry.middle(hole), hole_radius)).join(" ")

  <g
    class="piece"
    class.wrong-side={facet.placement.is_mirrored()}
    transform={svg.matrix(facet.placement)}
  >
    <clipPath id="piece-{number}"><path d={@edge}/></clipPath>
    <path class="shade" d={@edge}/>
    <g clip-path="url(#piece-{number})">
      <path class="cloth" d={@cut}/>
      <path fill="url(#gingham)" d={@cut}/>
      <path class="threads" d={grid_lines}/>
      <rect class="hem" width={grid.side} height={grid.side}/>
      <rect class="hem stitches" width={grid.side} height={grid.side}/>
      children()
    </g>
    <path class="edge" d={@edge}/>
  </g>
}

// The stitching around a hole. Families that share the hole each get an arc of it.
pub view Eyelet(dyes: [Dye], is_sounding: Bool) {
  if is_sounding and dyes.last() is some(latest) {
    <circle class="ripple" r={hole_radius} stroke={latest.color}/>
    <circle r={hole_radius} fill="#fff6d6"/>
  }
  for i, dye in dyes key i {
    <circle
      class="eyelet"
      r={hole_radius}
      stroke={dye.color}
      pathLength={dyes.size}
      stroke-dasharray="1 {dyes.size - 1}"
      stroke-dashoffset={i}
    />
  }
}
