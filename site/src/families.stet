// A chip for each punch, which picks out its holes and can mend them.
import icons { Icon }
import ./grid { Cell }
import ./guest
import ./napkin { Family }

var pointed_at: Family? = none

// While a chip is pointed at or tabbed to, the holes of the other families fade.
pub fn is_faded(hole: Cell) -> Bool {
  @pointed_at is some(family) and guest.current.families.has(family) and not family.holes.has(hole)
}

pub view Families() {
  <ul class="bar" aria-label="Punches" tabindex="-1">
    if guest.holes.is_empty() and guest.dinner.has_holes() {
      <li class="muted">"This course isn't played until it has a hole."</li>
    } else if guest.holes.is_empty() {
      <li class="muted">"The harp starts with your first punch."</li>
    }
    for i, family in guest.current.families key i {
      <li
        class="family"
        on.pointerenter={@pointed_at = family}
        on.pointerleave={@pointed_at = none}
      >
        <span class="swatch" style.border-color={family.dye.color}></span>
        <span>"{family.dye.label} " <span class="muted">"×{family.holes.size}"</span></span>
        <button
          class="ghost icon small"
          aria-label="Mend punch {i + 1}, {family.dye.label}"
          data-tip="Mend these holes"
          on.click={mend(i, event)}
          // A click gives it the focus too, so it waits for the release of the Tab key.
          on.keyup={@pointed_at = family}
          on.blur={if @pointed_at == family { @pointed_at = none }}
        >
          <Icon name={icons.x}/>
        </button>
      </li>
    }
  </ul>
}

// The next chip slides under the pointer, where a double click's second half would mend it too.
fn mend(index: Int, event: PointerEvent) {
  if event.click_count <= 1 { guest.mend(index) }
  @pointed_at = none
}
