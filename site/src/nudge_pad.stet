// The four arrows that a chip opens, which nudge its punch.
import icons { Icon }
import widgets/menus
import ./advice
import ./crease { Heading }
import ./guest
import ./hand
import ./napkin { Dye, Snag }

pub view NudgePad(index: Int, dye: Dye, on.use) {
  live subject = (guest.swaps, guest.chosen, dye)
  var opened_for = @subject
  var snag: Snag? = none

  fn nudge(way: Heading) {
    @snag = guest.nudge(index, way)
    on.use()
  }

  fn press_key(event: KeyEvent) {
    if event.ctrl or event.alt or event.meta { return }
    way = hand.arrow(event.key) else return
    event.prevent_default()
    nudge(way)
  }

  // On a phone, reaching a chip may have scrolled the opened napkin away.
  task show_score {
    if Window.matches_media("(width < 34rem)") { Window.scroll_into_view("score") }
  }

  // Undo or another tab may give the chip's place to another family.
  task close_if_replaced {
    run while @subject != @opened_for

    menus.close_popover()
  }

  // A reason may no longer be true after Undo, or another tab's change.
  task forget_snag {
    restart on guest.napkin

    @snag = none
  }

  <div class="pad" tabindex="-1" autofocus on.keydown={press_key(event)} on.pointerenter={on.use()}>
    <Arrow word="left" on.click={nudge(:west)}><Icon name={icons.arrow_left}/></Arrow>
    <Arrow word="right" on.click={nudge(:east)}><Icon name={icons.arrow_right}/></Arrow>
    <Arrow word="up" on.click={nudge(:north)}><Icon name={icons.arrow_up}/></Arrow>
    <Arrow word="down" on.click={nudge(:south)}><Icon name={icons.arrow_down}/></Arrow>
    <p role="status" class.refused={@snag is not none}>
      if @snag is some(reason) {
        {advice.on_snag(reason)}
      } else {
        "Nudge {dye.label}, as the napkin was folded for it."
      }
    </p>
  </div>
}

view Arrow(word: Str, children: view(), ...button) {
  <button class="icon" aria-label="Nudge {word}" ...>children()</button>
}
