// The sentences that say what would happen next, or why it can't.
import ./folding
import ./geometry { Point }
import ./grid { Cell }
import ./napkin { Napkin, Refusal, Snag }
import ./pulling
import ./tuning { Tuning }
import ./warnings

pub fn next_step(napkin: Napkin, tuning: Tuning) -> Text {
  has_room = folding.footprint(napkin.creases).any(spot => napkin.refusal(spot) is none)
  if has_room and warnings.is_all_shaded(napkin, tuning) {
    return "The spots that are left all clash. Try another fold or tuning."
  }

  suggest(napkin.creases.size, not napkin.families.is_empty(), has_room)
}

table suggest(folds: Int, has_holes: Bool, has_room: Bool) -> Str {
  0                 | _     | false => "There's nowhere left to punch. Mend some holes, or take a fresh napkin."
  _                 | false | false => "There's nowhere left to punch. Open the napkin, and fold it a new way."
  _                 | true  | false => "There's nowhere left to punch. Open the napkin, or mend some holes."
  0                 | false | true  => "Drag an edge or a corner across the napkin to fold it."
  0                 | true  | true  => "Fold it a new way, and add another family of notes."
  folding.max_folds | false | true  => "Now click or tap the cloth to punch through every layer."
  _                 | false | true  => "Now click or tap the cloth to punch through every layer, or fold it again."
  _                 | true  | true  => "Punch again, or open the napkin and fold it a new way."
}

pub fn on_folding(napkin: Napkin, pull: Point) -> Text {
  if napkin.creases.size == folding.max_folds { return "The napkin is too thick to fold again." }
  heading = pulling.heading_of(pull)
  if folding.halving(napkin.creases, heading) is none {
    return "The napkin is too narrow to fold that way."
  }

  if pulling.crease_for(napkin.creases, pull) is none {
    return "Pull further across the cloth to fold it."
  }

  is_turned = napkin.creases.any(crease => crease.heading.is_diagonal())
  match heading {
    :east | :west if is_turned =>
      "This crease mirrors time, or pitch in layers that a diagonal has turned."
    :north | :south if is_turned =>
      "This crease mirrors pitch, or time in layers that a diagonal has turned."
    :east | :west => "This crease mirrors time, so notes come back in reverse."
    :north | :south => "This crease mirrors pitch, so a rising tune also falls."
    else => "This crease trades time for pitch, so rhythms turn into chords."
  }
}

pub fn on_punching(napkin: Napkin, tuning: Tuning, spot: Cell) -> Text {
  match napkin.refusal(spot) {
    some(:no_cloth) => next_step(napkin, tuning)
    some(:on_crease) => "A diagonal crease cuts through this spot. The punch needs whole cells."
    some(:already_punched) => {
      holes = folding.layers(napkin.creases, spot).size.with_noun("hole", "holes")
      "Punched right through. This spot opens into {holes}."
    }
    none => describe(warnings.forecast(napkin, tuning, spot), tuning)
  }
}

pub fn on_snag(snag: Snag) -> Text {
  match snag {
    :refused(:no_cloth) => "There's no cloth there, as the napkin was folded for this punch."
    :refused(:on_crease) => "A diagonal crease cuts that spot. The punch needs whole cells."
    :refused(:already_punched) => "Every layer there has a hole already."
    :covers(dye) => "That would leave {dye.label} with no hole of its own."
  }
}

fn describe(forecast: warnings.Forecast, tuning: Tuning) -> Text {
  layers = forecast.copies.size.with_noun("layer", "layers")
  clashes = forecast.with_old + forecast.with_own
  first = clashes.first() else return "{layers} here, and nothing clashes."
  pair = "{tuning.note_name(first.note.y)} would clash with {tuning.note_name(first.other.y)}"
  more = (clashes.size - 1).with_noun("more pair", "more pairs")
  ending = if clashes.size > 1 { ", and so would {more}." } else { "." }
  "{layers} here. {pair} on beat {first.note.x + 1}{ending}"
}
