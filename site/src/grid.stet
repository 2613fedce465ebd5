// The grid that the napkin lies on.

// The open napkin is this many cells each way: a column for each beat, and a row for each string.
pub const side = 16

// A whole square of the grid, counted rightward and upward from the open napkin's bottom left
// corner. The grid goes on past the napkin, since a folded flap may hang over the edge.
//
// Throughout, a `cell` is a square of the cloth, and a `spot` is a square of the table under it.
pub data Cell { x: Int, y: Int }

pub fn Cell.new(x: Int, y: Int) -> Cell { Cell { x, y } }

pub fn Cell.is_cloth(self) -> Bool { 0 <= @x < side and 0 <= @y < side }

// Beat by beat, and from the lowest string up. No cell comes twice.
pub spec fn is_in_playing_order(cells: [Cell]) -> Bool {
  every j, later in cells {
    every earlier in cells[..j] { (earlier.x, earlier.y) < (later.x, later.y) }
  }
}

// Every cell of the napkin.
pub fn cloth() -> List<Cell> {
  claim every cell: Cell { result.has(cell) == cell.is_cloth() }
  claim is_in_playing_order(result)

  cells = List.filled_by(side * side, i => Cell(i / side, i % side))
  prove every cell: Cell {
    if cell.is_cloth() { cells[cell.x * side + cell.y] == cell }
  }

  cells
}
