// The buttons that act on the whole napkin.
import icons { Icon }
import ./guest
import ./napkin { Napkin }

pub view TopBar() {
  <div class="bar">
    <button class="ghost" disabled={guest.undoable is none} on.click={guest.undo()}>
      <Icon name={icons.undo_2}/>
      if guest.undoable is some(deed) { "Undo {deed.name}" } else { "Undo" }
    </button>
    <button
      class="ghost icon"
      aria-label="Redo"
      data-tip="Redo"
      disabled={not guest.can_redo}
      on.click={guest.redo()}
    >
      <Icon name={icons.redo_2}/>
    </button>
    <button class="ghost" disabled={guest.current == Napkin()} on.click={guest.start_afresh()}>
      "Fresh napkin"
    </button>
  </div>
}
