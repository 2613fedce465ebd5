// The kinds of step, and what each one means.

// Whose the dinner on show is after a step. While it's only `borrowed`, the guest's own is set
// aside.
pub type Owner = guest | borrowed | unchanged

// - `noun` finishes the label of the Undo button.
// - `replaces_dinner` is true if the step lays another dinner, and false if it works on this one.
// - `joins` is true if a run of them on one course is a single step. That suits sliding the tempo,
//   however many values it passes, and a special, however many moves it takes.
pub table Deed  | noun: Str    | replaces_dinner: Bool | owner: Owner | joins: Bool {
  fold          | "fold"       | false                 | :guest       | false
  unfold        | "unfold"     | false                 | :unchanged   | false
  punch         | "punch"      | false                 | :guest       | false
  nudge         | "nudge"      | false                 | :guest       | false
  mend          | "mend"       | false                 | :guest       | false
  tuning        | "tuning"     | false                 | :unchanged   | false
  tempo         | "tempo"      | false                 | :unchanged   | true
  times         | "times"      | false                 | :unchanged   | false
  add_course    | "new course" | false                 | :guest       | false
  copy_course   | "copy"       | false                 | :guest       | false
  move_course   | "move"       | false                 | :guest       | false
  remove_course | "removal"    | false                 | :guest       | false
  fresh         | "napkin"     | true                  | :unchanged   | false
  link          | "napkin"     | true                  | :borrowed    | false
  special       | "special"    | true                  | :borrowed    | true
  // This is choosing an entry of Earlier napkins, or going Back to the guest's own address.
  reclaim       | "napkin"     | true                  | :guest       | false
  add_to_dinner | "new course" | false                 | :guest       | false
}
