// What the guest's hand is doing. A press that stays put is a punch, and one that moves is a fold.
import ./crease { Heading }
import ./double_press
import ./folding
import ./geometry { Point }
import ./grid { Cell }
import ./guest
import ./motion
import ./player
import ./pulling

// A press may wander this many cells, and still punch.
const slack = 0.6

// `start` is in pixels, since the camera may still be moving.
data Press { pointer: Int, start: Point }

var press: Press? = none

// The spot that the punch is over.
pub var aim: Cell? = none

// How far the cloth has been dragged, while it's held.
pub var pull: Point? = none

// The fold that letting go would make.
pub live planned = if @pull is some(drag) {
  pulling.crease_for(guest.napkin.creases, drag)
} else {
  none
}

// The napkin's creases, including the one that's being held.
pub live creases = if @planned is some(next) {
  guest.napkin.creases + [next]
} else {
  guest.napkin.creases
}

fn spot_under(event: PointerEvent) -> Cell {
  motion.lens.point_at(event.x / event.width, event.y / event.height).cell()
}

fn is_other_finger(event: PointerEvent) -> Bool {
  @press is some(held) and held.pointer != event.id
}

pub fn touch(event: PointerEvent) {
  if event.button != 0 or is_other_finger(event) or double_press.began_elsewhere(event) { return }
  @press = Press { pointer: event.id, start: Point(event.x, -event.y) }
  @pull = none

  // Cloth that's still in the air isn't where it seems to be, so this press only flattens it.
  @aim = if motion.is_settled { spot_under(event) } else { none }
  motion.settle()
}

pub fn move(event: PointerEvent) {
  if is_other_finger(event) { return }
  held = @press else {
    @aim = spot_under(event)
    return
  }

  drag = (Point(event.x, -event.y) - held.start) * (motion.lens.width / event.width)
  if @pull is not none or drag.length() > slack {
    @pull = drag
    @aim = none
  }
}

pub fn lift(event: PointerEvent) {
  if @press is none or is_other_finger(event) { return }
  double_press.leave_unnoted(event)
  is_refused = @aim is some(spot) and guest.napkin.refusal(spot) is not none
  finish()

  // After a refusal the aim stays, so that the page can say what was wrong with it.
  if event.touch and not is_refused { @aim = none }
}

// Makes the fold that's being held, or else punches.
fn finish() {
  if @planned is some(next) {
    guest.fold(next)
    motion.settle()
  } else if @pull is none and @aim is some(spot) {
    strike(spot)
  }

  @press = none
  @pull = none
}

fn strike(spot: Cell) {
  if guest.punch(spot) { player.hear_punch() }
}

// Drops the cloth and the punch, and changes nothing.
pub fn let_go() {
  @press = none
  @pull = none
  @aim = none
}

// Pointing at a cell of the opened napkin aims at the spot where that lies on the folded one.
pub fn aim_at_cell(cell: Cell) {
  if @pull is not none { return }
  @aim = if cell.is_cloth() { folding.landing(guest.napkin.creases, cell) } else { none }
}

// A finger can't hover, so its first tap on the opened napkin only aims.
pub fn click_cell(cell: Cell) {
  aimed = @aim
  aim_at_cell(cell)
  if @aim is some(spot) and aimed == spot { strike(spot) }
}

pub fn leave(event: PointerEvent) {
  if @press is none and not event.touch { @aim = none }
}

// A button that's released in another window is never reported.
task let_go_on_blur {
  loop {
    await Window.wait_for(["blur"])
    let_go()
  }
}

// The arrow keys move the punch, or with Shift they pull the cloth. Enter punches or folds.
pub fn press_key(event: KeyEvent) {
  if event.ctrl or event.alt or event.meta { return }
  if arrow(event.key) is some(heading) {
    event.prevent_default()
    motion.settle()
    if event.shift or @pull is not none { tug(heading) } else { move_aim(heading) }
  } else if event.key is "Enter" | " " {
    event.prevent_default()
    finish()
  } else if event.key == "Tab" {
    let_go()
  }
}

pub table arrow(key: Str) -> Heading? {
  "ArrowRight" => :east
  "ArrowUp"    => :north
  "ArrowLeft"  => :west
  "ArrowDown"  => :south
  else         => none
}

fn tug(heading: Heading) {
  @pull = pulling.tugged(guest.napkin.creases, @pull else Point {}, heading)
  @aim = none
}

// The punch starts near the middle of the cloth, and doesn't leave it.
fn move_aim(heading: Heading) {
  spots = folding.footprint(guest.napkin.creases)
  if @aim is some(spot) and spots.has(spot) {
    next = Cell(spot.x + heading.dx, spot.y + heading.dy)
    if spots.has(next) { @aim = next }
  } else {
    @aim = spots.min_by(spot => (geometry.middle(spot) - motion.lens.center).length())
  }
}

// An aim or a hold means nothing once the cloth under it has been refolded, or is another's.
task drop_stale_hold {
  restart on guest.napkin.creases, guest.chosen

  let_go()
}
