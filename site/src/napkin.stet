// The napkin: how it's folded now, and every punch that it has taken.
import ./crease { Crease }
import ./folding
import ./grid { Cell }

pub table Dye | label: Str  | color: Literal {
  cherry      | "Cherry"    | "#e0393e"
  blueberry   | "Blueberry" | "#3b78e7"
  saffron     | "Saffron"   | "#eaa800"
  basil       | "Basil"     | "#2fa04f"
  plum        | "Plum"      | "#9b4fd6"
  apricot     | "Apricot"   | "#f57c26"
  mint        | "Mint"      | "#14b5b8"
  rose        | "Rose"      | "#f06eb0"
  olive       | "Olive"     | "#9aa524"
  cocoa       | "Cocoa"     | "#9a6540"
}

// The holes of one punch, with the creases that the napkin had then and the spot that was punched.
pub data Family { dye: Dye, creases: List<Crease>, spot: Cell, holes: List<Cell> }

// Its holes are the layers that lay beneath its spot, and none of those was halved.
pub spec fn Family.is_true_to_its_punch(self) -> Bool {
  folding.is_foldable(@creases)
    and folding.layers(@creases, @spot) returns _
    and @holes == folding.layers(@creases, @spot)
    and every hole in @holes {
      if folding.is_halved(@creases, hole) returns halved { not halved }
    }
}

// It made a hole that none of the earlier families has.
pub spec fn Family.adds_to(self, earlier: [Family]) -> Bool {
  any hole in @holes {
    every other in earlier { not other.holes.has(hole) }
  }
}

pub type Refusal = no_cloth | on_crease | already_punched

pub type Napkin { pub readonly creases: List<Crease>, pub readonly families: List<Family> }
  // However it's been refolded since, each hole is a whole cell of the cloth.
  claim every family in @families {
    every hole in family.holes { hole.is_cloth() }
  }
  // These hold for a napkin from any source, whatever has been mended since.
  claim folding.is_foldable(@creases)
  claim every family in @families { family.is_true_to_its_punch() }
  claim every i, family in @families { family.adds_to(@families[..i]) }

pub fn Napkin.new() -> Napkin { Napkin { creases: [], families: [] } }

pub fn Napkin.has_hole(self, cell: Cell) -> Bool { @families.any(family => family.holes.has(cell)) }

// The notes of the score, in the order that they're played. A hole that two punches went through is
// still one note.
pub fn Napkin.holes(self) -> List<Cell> {
  claim every cell: Cell {
    result.has(cell) == any family in @families { family.holes.has(cell) }
  }

  claim grid.is_in_playing_order(result)

  grid.cloth().filter(cell => @has_hole(cell))
}

// The colors of the families that a hole belongs to.
pub fn Napkin.dyes_at(self, cell: Cell) -> List<Dye> {
  claim every dye: Dye {
    result.has(dye) == any family in @families { family.dye == dye and family.holes.has(cell) }
  }

  @families.filter(family => family.holes.has(cell)).map(family => family.dye)
}

// Returns false if the fold can't be made.
pub fn Napkin.fold(edit self, next: Crease) -> Bool {
  claim result == folding.can_fold(old @creases, next)
  claim @families == old @families
  claim @creases == if result { old @creases + [next] } else { old @creases }

  if not folding.can_fold(@creases, next) { return false }
  @creases.push(next)
  true
}

// Opens the latest fold, if there is one.
pub fn Napkin.unfold(edit self) {
  claim @families == old @families
  claim @creases == old @creases[..max(@creases.size - 1, 0)]

  _ = @creases.pop()
}

pub fn Napkin.open(edit self) {
  claim @families == old @families and @creases.is_empty()

  @creases.clear()
}

// Why a spot can't be punched, or none if it can.
pub fn Napkin.refusal(self, spot: Cell) -> Refusal? {
  spec layers = folding.layers(@creases, spot)
  claim (result is none)
    == ((every cell in layers { not folding.is_halved(@creases, cell) })
      and (any cell in layers { not @has_hole(cell) }))

  // The reason that it gives is true.
  claim (result == :no_cloth) == layers.is_empty()
  claim (result == :on_crease) == any cell in layers { folding.is_halved(@creases, cell) }

  cells = folding.layers(@creases, spot)
  if cells.is_empty() { return :no_cloth }
  if not folding.can_punch(@creases, spot) { return :on_crease }
  if cells.all(cell => @has_hole(cell)) { return :already_punched }
  none
}

pub fn Napkin.punch(edit self, spot: Cell, dye: Dye) {
  spec earlier = old @families
  claim succeeds == (old @refusal(spot) is none)
  claim if fails { identical(self, old self) }
  claim @creases == old @creases

  // It adds one family, and leaves the others as they were.
  claim if succeeds {
    @families.size == earlier.size + 1 and @families[..earlier.size] == earlier
  }

  // Its holes are the layers beneath the spot, of which `layers` proves that each comes just once.
  claim if succeeds {
    @families[earlier.size].holes == folding.layers(@creases, spot)
  }

  // It keeps what a link or a save needs to make the same punch again.
  claim if succeeds {
    family = @families[earlier.size]
    family.dye == dye and family.creases == @creases and family.spot == spot
  }

  if @refusal(spot) is some(reason) { fail reason }
  @families.push(Family { dye, creases: @creases, spot, holes: folding.layers(@creases, spot) })
}

// Undoes one punch, which needn't be the latest.
pub fn Napkin.mend(edit self, index: Int) {
  require 0 <= index < @families.size
  claim @families == old @families[..index] + old @families[index + 1..]
  claim @creases == old @creases

  // Every other punch keeps all of its holes, even those that this one went through too.
  claim every other, family in old @families {
    other == index or every hole in family.holes { @has_hole(hole) }
  }

  _ = @families.remove(index)
}

// The dye that's been used least, so that no two families match until all ten are taken.
pub fn Napkin.next_dye(self) -> Dye {
  claim every other: Dye {
    @families.count(family => family.dye == result)
      <= @families.count(family => family.dye == other)
  }

  Dye.all.min_by(dye => @families.count(family => family.dye == dye)) else panic("there are dyes")
}
