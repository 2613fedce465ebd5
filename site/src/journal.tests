import ./grid { Cell }

// With so few tunes, a step often changes nothing, or comes back to an earlier one.
type Column = Int where 0 <= it < 4
type Gesture = make(Deed, Column) | back | forward

fn one_hole(x: Int) -> Tune {
  var tune = Tune {}
  tune.napkin.punch(Cell(x, 0), :cherry)
  tune
}

test "Undo and Redo move along a plain list of steps" (gestures: List<Gesture>) {
  var journal = Journal(Tune {})
  var steps: List<(Tune, Deed?)> = [(Tune {}, none)], at = 0
  for gesture in gestures + List.filled(gestures.size, Gesture.back) {
    match gesture {
      :make(deed, x) => {
        changes_owner = deed == :reclaim and journal.is_borrowed()
        journal.record(deed, one_hole(x))
        if one_hole(x) != steps[at].0 or changes_owner {
          carries_on = deed is :tempo | :special and steps[at].1 == deed and at == steps.size - 1
          if not carries_on { at += 1 }
          steps.truncate(at)
          steps.push((one_hole(x), deed))
        }
      }
      :back => {
        journal.undo()
        at = max(at - 1, 0)
      }
      :forward => {
        journal.redo()
        at = min(at + 1, steps.size - 1)
      }
    }

    expect (journal.tune(), journal.undoable()) == steps[at]
    expect journal.can_redo() == (at < steps.size - 1)
  }
}

test "a tempo or a special that Undo came back to isn't carried on" {
  deed = each(Deed.tempo, :special)
  var journal = Journal(Tune {})
  journal.record(deed, one_hole(0))
  journal.record(:punch, one_hole(1))
  journal.undo()
  journal.record(deed, one_hole(2))
  journal.undo()
  expect journal.tune() == one_hole(0)
}

test "Undo goes back through the latest thousand steps" {
  var journal = Journal(Tune {})
  for i in 0..=1005 { journal.record(:punch, one_hole(i % grid.side)) }
  for i in reverse 5..1005 {
    journal.undo()
    expect journal.tune() == one_hole(i % grid.side)
  }

  expect journal.undoable() is none
}

test "a step hands back the guest's tune just when another napkin replaces it" {
  var journal = Journal(one_hole(0))
  expect journal.record(:punch, one_hole(1)) is none
  expect journal.record(each(Deed.link, :special), one_hole(2)) is none
  expect journal.record(each(Deed.unfold, :tuning, :tempo, :napkin), one_hole(3)) is none
  expect journal.record(each(Deed.fold, :punch, :mend), one_hole(4)) == one_hole(1)
  expect journal.undo() is none
  expect journal.redo() == one_hole(1)
  expect journal.record(each(Deed.napkin, :reclaim), Tune {}) == one_hole(4)
}

test "reclaiming the very napkin that's borrowed makes it the guest's" {
  var journal = Journal(one_hole(0))
  journal.record(:link, one_hole(1))
  expect journal.record(:reclaim, one_hole(1)) == one_hole(0)
  expect journal.to_save() == one_hole(1)
  expect journal.undo() == one_hole(1)
  expect journal.to_save() == one_hole(0)
}
