// The napkin: how it's folded now, and every punch that it has taken.
import ./crease { Crease, Heading }
import ./folding
import ./grid { Cell }

pub table Dye | label: Str  | color: Literal {
  cherry      | "Cherry"    | "#e0393e"
  blueberry   | "Blueberry" | "#3b78e7"
  saffron     | "Saffron"   | "#eaa800"
  basil       | "Basil"     | "#2fa04f"
  plum        | "Plum"      | "#9b4fd6"
  apricot     | "Apricot"   | "#f57c26"
  mint        | "Mint"      | "#14b5b8"
  rose        | "Rose"      | "#f06eb0"
  olive       | "Olive"     | "#9aa524"
  cocoa       | "Cocoa"     | "#9a6540"
}

// The holes of one punch, with the creases that the napkin had then and the spot that was punched.
pub data Family { dye: Dye, creases: List<Crease>, spot: Cell, holes: List<Cell> }

// Its holes are the layers that lay beneath its spot, and none of those was halved.
pub spec fn Family.is_true_to_its_punch(self) -> Bool {
  folding.is_foldable(@creases)
    and folding.layers(@creases, @spot) returns _
    and @holes == folding.layers(@creases, @spot)
    and every hole in @holes {
      if folding.is_halved(@creases, hole) returns halved { not halved }
    }
}

// It made a hole that none of the earlier families has.
pub spec fn Family.adds_to(self, earlier: [Family]) -> Bool {
  any hole in @holes {
    every other in earlier { not other.holes.has(hole) }
  }
}

// The same punch, made one cell further that way.
fn Family.nudged(self, way: Heading) -> Family {
  spot = Cell(@spot.x + way.dx, @spot.y + way.dy)
  Family { ..self, spot, holes: folding.layers(@creases, spot) }
}

// The first of these punches that would only go through the holes of those before it.
fn first_covered(families: [Family]) -> Int? {
  claim (result is none) == every i, family in families { family.adds_to(families[..i]) }
  claim if result is some(at) {
    0 <= at < families.size and not families[at].adds_to(families[..at])
  }

  var punched = Set<Cell>()
  for i, family in families {
    invariant every cell: Cell {
      punched.has(cell) == any other in families[..i] { other.holes.has(cell) }
    }

    if family.holes.all(hole => punched.has(hole)) { return i }
    for hole in family.holes { punched.add(hole) }
  }

  none
}

pub type Refusal = no_cloth | on_crease | already_punched

// Why a nudge can't be made. Either the punch itself would be refused there, or a later one would
// be left with no hole of its own.
pub type Snag = refused(Refusal) | covers(Dye)

pub type Napkin { pub readonly creases: List<Crease>, pub readonly families: List<Family> }
  // However it's been refolded since, each hole is a whole cell of the cloth.
  claim every family in @families {
    every hole in family.holes { hole.is_cloth() }
  }
  // These hold for a napkin from any source, whatever has been mended since.
  claim folding.is_foldable(@creases)
  claim every family in @families { family.is_true_to_its_punch() }
  claim every i, family in @families { family.adds_to(@families[..i]) }

pub fn Napkin.new() -> Napkin { Napkin { creases: [], families: [] } }

pub fn Napkin.has_hole(self, cell: Cell) -> Bool { @families.any(family => family.holes.has(cell)) }

// The notes of the score, in the order that they're played. A hole that two punches went through is
// still one note.
pub fn Napkin.holes(self) -> List<Cell> {
  claim every cell: Cell {
    result.has(cell) == any family in @families { family.holes.has(cell) }
  }

  claim grid.is_in_playing_order(result)

  grid.cloth().filter(cell => @has_hole(cell))
}

// The colors of the families that a hole belongs to.
pub fn Napkin.dyes_at(self, cell: Cell) -> List<Dye> {
  claim every dye: Dye {
    result.has(dye) == any family in @families { family.dye == dye and family.holes.has(cell) }
  }

  @families.filter(family => family.holes.has(cell)).map(family => family.dye)
}

// Returns false if the fold can't be made.
pub fn Napkin.fold(edit self, next: Crease) -> Bool {
  claim result == folding.can_fold(old @creases, next)
  claim @families == old @families
  claim @creases == if result { old @creases + [next] } else { old @creases }

  if not folding.can_fold(@creases, next) { return false }
  @creases.push(next)
  true
}

// Opens the latest fold, if there is one.
pub fn Napkin.unfold(edit self) {
  claim @families == old @families
  claim @creases == old @creases[..max(@creases.size - 1, 0)]

  _ = @creases.pop()
}

pub fn Napkin.open(edit self) {
  claim @families == old @families and @creases.is_empty()

  @creases.clear()
}

// Why a spot can't be punched, or none if it can.
pub fn Napkin.refusal(self, spot: Cell) -> Refusal? {
  spec layers = folding.layers(@creases, spot)
  claim (result is none)
    == ((every cell in layers { not folding.is_halved(@creases, cell) })
      and (any cell in layers { not @has_hole(cell) }))

  // The reason that it gives is true.
  claim (result == :no_cloth) == layers.is_empty()
  claim (result == :on_crease) == any cell in layers { folding.is_halved(@creases, cell) }

  cells = folding.layers(@creases, spot)
  if cells.is_empty() { return :no_cloth }
  if not folding.can_punch(@creases, spot) { return :on_crease }
  if cells.all(cell => @has_hole(cell)) { return :already_punched }
  none
}

pub fn Napkin.punch(edit self, spot: Cell, dye: Dye) {
  spec earlier = old @families
  claim succeeds == (old @refusal(spot) is none)
  claim if fails { identical(self, old self) }
  claim @creases == old @creases

  // It adds one family, and leaves the others as they were.
  claim if succeeds {
    @families.size == earlier.size + 1 and @families[..earlier.size] == earlier
  }

  // Its holes are the layers beneath the spot, of which `layers` proves that each comes just once.
  claim if succeeds {
    @families[earlier.size].holes == folding.layers(@creases, spot)
  }

  // It keeps what a link or a save needs to make the same punch again.
  claim if succeeds {
    family = @families[earlier.size]
    family.dye == dye and family.creases == @creases and family.spot == spot
  }

  if @refusal(spot) is some(reason) { fail reason }
  @families.push(Family { dye, creases: @creases, spot, holes: folding.layers(@creases, spot) })
}

// Undoes one punch, which needn't be the latest.
pub fn Napkin.mend(edit self, index: Int) {
  require 0 <= index < @families.size
  claim @families == old @families[..index] + old @families[index + 1..]
  claim @creases == old @creases

  // Every other punch keeps all of its holes, even those that this one went through too.
  claim every other, family in old @families {
    other == index or every hole in family.holes { @has_hole(hole) }
  }

  _ = @families.remove(index)
}

// Moves one punch by a cell, on the napkin as it was folded for that punch. The result has to be
// one that punching could have made, since a link or a save makes each punch again.
pub fn Napkin.nudge(edit self, index: Int, way: Heading) {
  require 0 <= index < @families.size
  spec before = old @families
  spec punch = before[index]
  spec target = Cell(punch.spot.x + way.dx, punch.spot.y + way.dy)
  spec layers = folding.layers(punch.creases, target)
  claim if fails { identical(self, old self) }

  // The plate's folds and every other family stay as they were.
  claim @creases == old @creases and @families.size == before.size
  claim every i, other in before { i == index or @families[i] == other }

  // It keeps its color and its folds, and has a hole in each layer beneath its new spot.
  spec wanted = Family { dye: punch.dye, creases: punch.creases, spot: target, holes: layers }
  claim if succeeds { @families[index] == wanted }

  // It's only refused if a cell there is halved, or some punch would make no new hole.
  spec after = before[..index] + [wanted] + before[index + 1..]
  claim succeeds
    == ((every cell in layers { not folding.is_halved(punch.creases, cell) })
      and (every i, family in after { family.adds_to(after[..i]) }))

  moved = @families[index].nudged(way)
  if moved.holes.is_empty() { fail Snag.refused(:no_cloth) }
  if not folding.can_punch(moved.creases, moved.spot) { fail Snag.refused(:on_crease) }
  var families = copy @families
  families[index] = moved
  if first_covered(families) is some(at) {
    fail if at == index { Snag.refused(:already_punched) } else { Snag.covers(families[at].dye) }
  }

  @families = families
}

// Whether they differ by no more than where their punches are.
pub fn Napkin.is_nudged_from(self, other: Napkin) -> Bool {
  @creases == other.creases
    and @families.map(family => (family.dye, family.creases))
      == other.families.map(family => (family.dye, family.creases))
}

// A claim can't make a call that edits, so the rule below is about this copy.
fn nudged(take napkin: Napkin, index: Int, way: Heading) -> Napkin? {
  napkin.nudge(index, way) catch _ { return none }
  napkin
}

// After any nudge, its opposite is allowed, and gives back the napkin as it was.
pub proof fn nudges_back(napkin: Napkin, index: Int, way: Heading, back: Heading) {
  require 0 <= index < napkin.families.size and back.dx == -way.dx and back.dy == -way.dy
  claim if nudged(napkin, index, way) returns some(moved) {
    if nudged(moved, index, back) returns again { again == napkin }
  }
}

// The dye that's been used least, so that no two families match until all ten are taken.
pub fn Napkin.next_dye(self) -> Dye {
  claim every other: Dye {
    @families.count(family => family.dye == result)
      <= @families.count(family => family.dye == other)
  }

  Dye.all.min_by(dye => @families.count(family => family.dye == dye)) else panic("there are dyes")
}
