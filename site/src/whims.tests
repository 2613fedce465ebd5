// Generated moves, which mostly land on the cloth however it's folded.
import ./crease { Crease, Heading }
import ./folding
import ./grid { Cell }
import ./napkin { Napkin }
import ./recipe { Move }

pub type Whim = fold(Heading, u8) | unfold | punch(u8) | mend(u8)

fn spot_for(cloth: Napkin, choice: u8) -> Cell {
  folding.landing(cloth.creases, grid.cloth()[choice])
}

pub fn indulge(edit cloth: Napkin, whim: Whim) {
  match whim {
    :fold(heading, choice) => {
      spot = spot_for(cloth, choice)
      _ = cloth.fold(Crease(heading, heading.dx * spot.x + heading.dy * spot.y))
    }
    :unfold => cloth.unfold()
    :punch(choice) => _ = Move.punch(spot_for(cloth, choice), cloth.next_dye()).make(edit cloth)
    :mend(choice) => if cloth.families.size > 1 { cloth.mend(Int(choice) % cloth.families.size) }
  }
}
