// The buttons that act on the whole dinner.
import browser
import icons { Icon }
import router
import widgets/toasts
import ./deed { Deed }
import ./guest
import ./help { Help }
import ./recipe
import ./specials { SpecialsMenu }

const undo_labels = Deed.all.map(label_for).join("\n")

fn label_for(deed: Deed) -> Text { "Undo {deed.noun}" }

action share() {
  skip if running

  text = recipe.write_dinner(guest.dinner)
  if await Clipboard.write("{window.location.origin}{window.location.pathname}#{text}") {
    toasts.show("A link to this {guest.dinner.noun()} is on your clipboard.", kind: :success)
  } else {
    router.replace("/#{text}")
    toasts.show("The link couldn't be copied, but it's now in the address bar.", kind: :warning)
  }
}

pub view TopBar() {
  <div class="bar">
    <LabeledButton
      label={guest.undoable.map(label_for) else "Undo"}
      room_for={undo_labels}
      disabled={guest.undoable is none}
      on.click={guest.undo()}
    >
      <Icon name={icons.undo_2}/>
    </LabeledButton>
    <LabeledButton label="Redo" disabled={not guest.can_redo} on.click={guest.redo()}>
      <Icon name={icons.redo_2}/>
    </LabeledButton>
    <button class="ghost" disabled={guest.dinner.is_blank()} on.click={guest.start_afresh()}>
      <span data-room-for="Fresh napkin\nFresh dinner">"Fresh {guest.dinner.noun()}"</span>
    </button>
    <SpecialsMenu/>
    <LabeledButton label="Copy link" disabled={not guest.dinner.has_holes()} on.click={share()}>
      <Icon name={icons.link}/>
    </LabeledButton>
    <Help/>
  </div>
}

// On a phone there's only room for its icon.
view LabeledButton(label: Str, room_for: Str = "", children: view(), ...button) {
  <button class="ghost" aria-label={label} ...>
    children()
    <span class="wide-only" data-room-for={room_for}>{label}</span>
  </button>
}
