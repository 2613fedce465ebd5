// One fold, and the mirror that it makes.
import ./grid { Cell }

// The way that a flap travels as it's folded over.
pub table Heading | dx: Int | dy: Int {
  east            | 1       | 0
  north_east      | 1       | 1
  north           | 0       | 1
  north_west      | -1      | 1
  west            | -1      | 0
  south_west      | -1      | -1
  south           | 0       | -1
  south_east      | 1       | -1
}

pub fn Heading.is_diagonal(self) -> Bool { @dx != 0 and @dy != 0 }

// The line `dx * x + dy * y == offset`. A straight one runs between cells, and a diagonal one runs
// from corner to corner through them.
pub data Crease { heading: Heading, offset: Int }

pub fn Crease.new(heading: Heading, offset: Int) -> Crease { Crease { heading, offset } }

// How far a spot's middle is into the flap. It's negative on the side that stays still, and zero
// where the crease cuts the spot in two. It counts half cells, to stay a whole number.
pub fn Crease.depth(self, spot: Cell) -> Int {
  2 * @offset - @heading.dx * (2 * spot.x + 1) - @heading.dy * (2 * spot.y + 1)
}

pub fn Crease.mirror(self, spot: Cell) -> Cell {
  // Nothing is rounded: the middle of the answer is just as far from the crease, and straight
  // across it. So the mirror image of a whole cell is a whole cell.
  claim @depth(result) == -@depth(spot)
  claim (result.x - spot.x) * @heading.dy == (result.y - spot.y) * @heading.dx

  Cell { x, y } = spot
  match @heading {
    :east => Cell(2 * @offset - 1 - x, y)
    :west => Cell(-2 * @offset - 1 - x, y)
    :north => Cell(x, 2 * @offset - 1 - y)
    :south => Cell(x, -2 * @offset - 1 - y)
    :north_east => Cell(@offset - 1 - y, @offset - 1 - x)
    :south_west => Cell(-@offset - 1 - y, -@offset - 1 - x)
    :north_west => Cell(y - @offset, x + @offset)
    :south_east => Cell(y + @offset, x - @offset)
  }
}

// Where this fold takes the cloth that lies on a spot.
pub fn Crease.carry(self, spot: Cell) -> Cell {
  // It goes straight across, to the still side, and ends as far from the crease as it began.
  claim @depth(result) == -@depth(spot).abs()
  claim (result.x - spot.x) * @heading.dy == (result.y - spot.y) * @heading.dx

  if @depth(spot) > 0 { @mirror(spot) } else { spot }
}

pub proof fn mirrors_back(crease: Crease, spot: Cell) {
  claim crease.mirror(crease.mirror(spot)) == spot
}
