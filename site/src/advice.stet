// The sentence under the plate, which says what would happen next.
import ./crease { Crease }
import ./folding
import ./grid { Cell }
import ./napkin { Napkin, Refusal }
import ./tuning { Tuning }
import ./warnings

pub fn next_step(napkin: Napkin) -> Text {
  suggest(not napkin.creases.is_empty(), not napkin.families.is_empty())
}

table suggest(is_folded: Bool, has_holes: Bool) -> Str {
  false | false => "Drag an edge or a corner across the napkin to fold it."
  true  | false => "Now click or tap the cloth to punch through every layer, or fold it again."
  true  | true  => "Punch again, or open the napkin and fold it a new way."
  false | true  => "Fold it a new way, and add another family of notes."
}

pub fn on_folding(napkin: Napkin, planned: Crease?) -> Text {
  if napkin.creases.size == folding.max_folds { return "The napkin is too thick to fold again." }
  next = planned else return "Pull further across the cloth to fold it."
  match next.heading {
    :east | :west => "This crease mirrors time, so notes come back in reverse."
    :north | :south => "This crease mirrors pitch, so a rising tune also falls."
    else => "This crease trades time for pitch, so rhythms turn into chords."
  }
}

pub fn on_punching(napkin: Napkin, tuning: Tuning, spot: Cell) -> Text {
  match napkin.refusal(spot) {
    some(:no_cloth) => next_step(napkin)
    some(:on_crease) => "A diagonal crease cuts through this spot. The punch needs whole cells."
    some(:already_punched) => {
      holes = folding.layers(napkin.creases, spot).size.with_noun("hole", "holes")
      "Punched right through. This spot opens into {holes}."
    }
    none => describe(warnings.forecast(napkin, tuning, spot), tuning)
  }
}

fn describe(forecast: warnings.Forecast, tuning: Tuning) -> Text {
  layers = forecast.copies.size.with_noun("layer", "layers")
  clashes = forecast.with_old + forecast.with_own
  first = clashes.first() else return "{layers} here, and nothing clashes."
  pair = "{tuning.note_name(first.note.y)} would clash with {tuning.note_name(first.other.y)}"
  more = (clashes.size - 1).with_noun("more pair", "more pairs")
  ending = if clashes.size > 1 { ", and so would {more}." } else { "." }
  "{layers} here. {pair} on beat {first.note.x + 1}{ending}"
}
