// How the napkin looks on its way from one set of folds to another.
import ./crease { Crease }
import ./facets { Facet }

// Every crease is folded flat except the last, which has gone `turn` of the way, from 0 to 1.
pub data Pose { creases: List<Crease>, turn: F64 = 1.0 }

// Moves by part of a turn. Folds that the goal doesn't have are opened first, latest first.
pub fn Pose.advance(edit self, goal: [Crease], amount: F64) {
  if not goal.starts_with(@creases) {
    @turn -= amount
    if @turn <= 0.0 {
      _ = @creases.pop()
      @turn = 1.0
    }
  } else if @turn < 1.0 {
    @turn = min(@turn + amount, 1.0)
  } else if goal.get(@creases.size) is some(next) {
    @creases.push(next)
    @turn = 0.0
  }
}

// The facets to draw, from the bottom layer to the top.
pub fn Pose.pile(self) -> List<Facet> {
  last = @creases.last() else return [facets.whole_cloth()]
  parts = facets.part(facets.stack(@creases[..@creases.size - 1]), last)
  eased = @turn * @turn * (3.0 - 2.0 * @turn)
  parts.still + facets.swing(parts.flap, last, eased)
}
