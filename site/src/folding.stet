// A napkin that has been folded several times, which is given by its creases in the order made.
import ./crease { Crease, Heading }
import ./grid { Cell }

// The spot where a cell of the cloth ends up.
pub fn landing(creases: [Crease], cell: Cell) -> Cell {
  last = creases.last() else return cell
  last.carry(landing(creases[..creases.size - 1], cell))
}

pub spec fn is_under(creases: [Crease], spot: Cell, cell: Cell) -> Bool {
  cell.is_cloth() and landing(creases, cell) == spot
}

// The cells that are stacked on a spot. It finds them as a person would, by undoing the folds.
pub fn layers(creases: [Crease], spot: Cell) -> List<Cell> {
  // Each cell of the cloth that lands there is listed exactly once, and nothing else is listed.
  claim every cell in result {
    cell.is_cloth() and if landing(creases, cell) returns landed { landed == spot }
  }

  claim every cell: Cell { result.has(cell) == is_under(creases, spot, cell) }
  claim every cell: Cell {
    result.count(layer => layer == cell) == if is_under(creases, spot, cell) { 1 } else { 0 }
  }

  last = creases.last() else return if spot.is_cloth() { [spot] } else { [] }
  earlier = creases[..creases.size - 1]
  if last.depth(spot) > 0 { return [] }
  if last.depth(spot) == 0 { return layers(earlier, spot) }
  layers(earlier, spot) + layers(earlier, last.mirror(spot))
}

// Whether a diagonal crease has doubled this cell over into a triangle.
pub fn is_halved(creases: [Crease], cell: Cell) -> Bool {
  claim result == any i in 0..creases.size { creases[i].depth(landing(creases[..i], cell)) == 0 }

  for i, crease in creases {
    if crease.depth(landing(creases[..i], cell)) == 0 { return true }
  }

  false
}

// The punch needs whole cells under it. On a diagonal crease, two layers would each get half of a
// hole.
pub fn can_punch(creases: [Crease], spot: Cell) -> Bool {
  cells = layers(creases, spot)
  not cells.is_empty() and not cells.any(cell => is_halved(creases, cell))
}

// The spots that have cloth on them.
pub fn footprint(creases: [Crease]) -> List<Cell> {
  claim every cell: Cell {
    if cell.is_cloth() { result.has(landing(creases, cell)) }
  }

  claim every spot: Cell {
    if not layers(creases, spot).is_empty() { result.has(spot) }
  }

  claim result.all_distinct(spot => spot)

  var spots = List<Cell>()
  for spot in grid.cloth().map(cell => landing(creases, cell)) {
    if not spots.has(spot) { spots.push(spot) }
  }

  // A spot's first layer is a cell of the cloth, whose landing the loop has just listed.
  prove every cell in grid.cloth() { landing(creases, cell) returns _ }
  prove every cell: Cell {
    if cell.is_cloth() { grid.cloth().has(cell) and landing(creases, cell) returns _ }
  }

  prove every cell: Cell {
    if cell.is_cloth() { spots.has(landing(creases, cell)) }
  }

  prove every spot: Cell {
    if layers(creases, spot) returns cells {
      if cells.size > 0 {
        cells.has(cells[0]) and is_under(creases, spot, cells[0]) and spots.has(spot)
      }
    }
  }

  spots
}

// Past this, the napkin is too thick to fold again.
pub const max_folds = 7

// A fold needs a cell on each side of its crease. Those that the crease cuts through don't count.
pub fn can_fold(creases: [Crease], next: Crease) -> Bool {
  claim result
    == (creases.size < 7
      and (any cell: Cell { cell.is_cloth() and next.depth(landing(creases, cell)) > 0 })
      and (any cell: Cell { cell.is_cloth() and next.depth(landing(creases, cell)) < 0 }))

  depths = grid.cloth().map(cell => next.depth(landing(creases, cell)))
  creases.size < max_folds and depths.any(depth => depth > 0) and depths.any(depth => depth < 0)
}

// Each of these creases could be made after those before it.
pub spec fn is_foldable(creases: [Crease]) -> Bool {
  creases.size <= max_folds and every i, next in creases {
    if can_fold(creases[..i], next) returns allowed { allowed }
  }
}

// The crease that comes nearest to folding the napkin in half that way, if it can be made.
pub fn halving(creases: [Crease], heading: Heading) -> Crease? {
  depths = footprint(creases).map(spot => Crease(heading, 0).depth(spot))
  ends = (try depths.min()) + (try depths.max())

  // The middle is half of `ends`, and depths count half cells.
  next = Crease(heading, (-ends).floor_div(4))
  if can_fold(creases, next) { next } else { none }
}
