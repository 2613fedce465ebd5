import ./dinner { Tune }
import ./grid { Cell }

// With so few dinners, a step often changes nothing, or comes back to an earlier one.
type Column = Int where 0 <= it < 4
type Gesture = make(Deed, Column) | back | forward

fn one_hole(x: Int) -> Dinner {
  var tune = Tune {}
  tune.napkin.punch(Cell(x, 0), :cherry)
  Dinner(tune)
}

test "Undo and Redo move along a plain list of steps" (gestures: List<Gesture>) {
  var journal = Journal(Dinner(Tune {}))
  var steps: List<(Dinner, Deed?)> = [(Dinner(Tune {}), none)], at = 0
  for gesture in gestures + List.filled(gestures.size, Gesture.back) {
    match gesture {
      :make(deed, x) => {
        changes_owner = deed == :reclaim and journal.is_borrowed()
        journal.record(deed, 0, one_hole(x))
        if one_hole(x) != steps[at].0 or changes_owner {
          carries_on = deed is :tempo | :special and steps[at].1 == deed and at == steps.size - 1
          if not carries_on { at += 1 }
          steps.truncate(at)
          steps.push((one_hole(x), deed))
        }
      }
      :back => {
        journal.undo()
        at = max(at - 1, 0)
      }
      :forward => {
        journal.redo()
        at = min(at + 1, steps.size - 1)
      }
    }

    expect (journal.dinner(), journal.undoable()) == steps[at]
    expect journal.can_redo() == (at < steps.size - 1)
  }
}

test "a tempo or a special that Undo came back to isn't carried on" {
  deed = each(Deed.tempo, :special)
  var journal = Journal(Dinner(Tune {}))
  journal.record(deed, 0, one_hole(0))
  journal.record(:punch, 0, one_hole(1))
  journal.undo()
  journal.record(deed, 0, one_hole(2))
  journal.undo()
  expect journal.dinner() == one_hole(0)
}

test "Undo goes back through the latest thousand steps" {
  var journal = Journal(Dinner(Tune {}))
  for i in 0..=1005 { journal.record(:punch, 0, one_hole(i % grid.side)) }
  for i in reverse 5..1005 {
    journal.undo()
    expect journal.dinner() == one_hole(i % grid.side)
  }

  expect journal.undoable() is none
}

test "a step hands back the guest's dinner just when another replaces it" {
  var journal = Journal(one_hole(0))
  expect journal.record(:punch, 0, one_hole(1)) is none
  expect journal.record(each(Deed.link, :special), 0, one_hole(2)) is none
  expect journal.record(each(Deed.unfold, :tuning, :tempo, :times, :fresh), 0, one_hole(3)) is none
  work = each(
    Deed.fold, :punch, :nudge, :mend, :add_course, :add_to_dinner, :copy_course, :move_course,
    :remove_course,
  )
  expect journal.record(work, 0, one_hole(4)) == one_hole(1)
  expect journal.undo() is none
  expect journal.redo() == one_hole(1)
  expect journal.record(each(Deed.fresh, :reclaim), 0, Dinner(Tune {})) == one_hole(4)
}

test "reclaiming the very napkin that's borrowed makes it the guest's" {
  var journal = Journal(one_hole(0))
  journal.record(:link, 0, one_hole(1))
  expect journal.record(:reclaim, 0, one_hole(1)) == one_hole(0)
  expect journal.to_save() == one_hole(1)
  expect journal.undo() == one_hole(1)
  expect journal.to_save() == one_hole(0)
}

test "changes of tempo are one step only if they're to the same course" {
  var journal = Journal(one_hole(0))
  for x, course in [0, 1, 1] { journal.record(:tempo, course, one_hole(x + 1)) }
  expect journal.course() == 1
  journal.undo()
  expect journal.dinner() == one_hole(1) and journal.course() == 0
}
