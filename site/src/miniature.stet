// A small picture of a napkin's holes.
import ./geometry
import ./napkin { Napkin }

pub view Miniature(napkin: Napkin) {
  <svg class="miniature" viewBox="-1 -17 18 18" aria-hidden="true">
    for i, family in napkin.families key i {
      for hole in family.holes key (hole.x, hole.y) {
        center = geometry.middle(hole)
        <circle cx={center.x} cy={-center.y} r="0.58" fill={family.dye.color}/>
      }
    }
  </svg>
}
