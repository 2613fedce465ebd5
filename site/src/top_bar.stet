// The buttons that act on the whole napkin.
import browser
import icons { Icon }
import router
import widgets/toasts
import ./guest
import ./help { Help }
import ./napkin { Napkin }
import ./recipe
import ./specials { SpecialsMenu }

action share() {
  skip if running

  text = recipe.write(guest.tune)
  if await Clipboard.write("{window.location.origin}{window.location.pathname}#{text}") {
    toasts.show("A link to this napkin is on your clipboard.", kind: :success)
  } else {
    router.replace("/#{text}")
    toasts.show("The link couldn't be copied, but it's now in the address bar.", kind: :warning)
  }
}

pub view TopBar() {
  <div class="bar">
    <button class="ghost" disabled={guest.undoable is none} on.click={guest.undo()}>
      <Icon name={icons.undo_2}/>
      if guest.undoable is some(deed) { "Undo {deed.name}" } else { "Undo" }
    </button>
    <button
      class="ghost icon"
      aria-label="Redo"
      data-tip="Redo"
      disabled={not guest.can_redo}
      on.click={guest.redo()}
    >
      <Icon name={icons.redo_2}/>
    </button>
    <button class="ghost" disabled={guest.current == Napkin()} on.click={guest.start_afresh()}>
      "Fresh napkin"
    </button>
    <SpecialsMenu/>
    <button disabled={guest.holes.is_empty()} on.click={share()}>
      <Icon name={icons.link}/>"Copy link"
    </button>
    <Help/>
  </div>
}
