// A chip for each punch, which picks out its holes and can nudge or mend them.
import icons { Icon }
import widgets/floating
import widgets/menus
import ./double_press
import ./grid { Cell }
import ./guest
import ./napkin { Family }
import ./nudge_pad { NudgePad }

var pointed_at: Family? = none

// While a chip is pointed at or tabbed to, the holes of the other families fade.
pub fn is_faded(hole: Cell) -> Bool {
  @pointed_at is some(family) and guest.napkin.families.has(family) and not family.holes.has(hole)
}

pub view Families() {
  <ul class="bar" aria-label="Punches" tabindex="-1">
    if guest.holes.is_empty() and guest.dinner.has_holes() {
      <li class="muted">"This course isn't played until it has a hole."</li>
    } else if guest.holes.is_empty() {
      <li class="muted">"The harp starts with your first punch."</li>
    }
    for i, family in guest.napkin.families key i {
      <li
        class="family"
        on.pointerenter={@pointed_at = family}
        on.pointerleave={@pointed_at = none}
      >
        <Face index={i} family={family}/>
        <button
          class="ghost icon small"
          aria-label="Mend punch {i + 1}, {family.dye.label}"
          data-tip="Mend these holes"
          on.click={mend(i, event)}
          // A click gives it the focus too, so it waits for the release of the Tab key.
          on.keyup={@pointed_at = family}
          on.blur={if @pointed_at == family { @pointed_at = none }}
        >
          <Icon name={icons.x}/>
        </button>
      </li>
    }
  </ul>
}

view Face(index: Int, family: Family) {
  live name = "punch {index + 1}, {family.dye.label}"

  // The arrows follow the chip, so it has room for any count that a nudge could give.
  live most_layers = 2.pow(family.creases.size)

  <menus.Popover
    class="ghost small face"
    aria-label="Nudge {@name} ×{family.holes.size}"
    data-tip="Nudge this punch"
    popup_label="Arrows for {@name}"
    popup_class="nudging"
    // The offset keeps the first chip's arrows off the Play button.
    placement={floating.Placement { side: :top, align_offset: 104 }}
    on.keyup={@pointed_at = family}
    on.blur={if @pointed_at == family { @pointed_at = none }}
  >
    view label() {
      <span class="swatch" style.border-color={family.dye.color}></span>
      <span data-room-for="{family.dye.label} ×{@most_layers}">
        "{family.dye.label} " <span class="muted">"×{family.holes.size}"</span>
      </span>
      <Icon name={icons.move}/>
    }
    // The guest needs to see the holes that they're nudging toward.
    <NudgePad index={index} dye={family.dye} on.use={@pointed_at = none}/>
  </menus.Popover>
}

// The next chip slides under the pointer, where a double click's second half would mend it too.
fn mend(index: Int, event: PointerEvent) {
  if not double_press.is_second_click(event) { guest.mend(index) }
  @pointed_at = none
}
