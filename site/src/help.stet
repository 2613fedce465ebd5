// The keyboard's shortcuts, and the dialog that explains the page.
import icons { Icon }
import widgets/dialog
import widgets/shortcuts { Command }
import ./guest
import ./hand
import ./player

type Order = play | unfold | open | undo | redo | drop | help

// This is live for the sake of the claim in app.stet, that an entry goes only after confirming.
// With a const, that proof would also have to show that each `keys` is well formed, and can't.
live commands: List<Command<Order>> = [
  Command { id: :play, label: "Play or pause", keys: "p" },
  Command { id: :unfold, label: "Unfold once", keys: "u" },
  Command { id: :open, label: "Open the napkin", keys: "o" },
  Command { id: :drop, label: "Let go without folding", keys: "escape" },
  Command { id: :undo, label: "Undo", keys: "mod+z" },
  Command { id: :redo, label: "Redo", keys: "mod+shift+z" },
  Command { id: :help, label: "Show this help", keys: "?" },
]

var listener = shortcuts.Listener()
var is_showing = false

pub fn hear_key(event: KeyEvent) {
  match @listener.press(event, @commands) else return {
    :play => player.toggle()
    :unfold => guest.unfold()
    :open => guest.open()
    :drop => hand.let_go()
    :undo => guest.undo()
    :redo => guest.redo()
    :help => @is_showing = true
  }
}

pub view Help() {
  <button class="ghost icon" aria-label="Help" data-tip="Help" on.click={@is_showing = true}>
    <Icon name={icons.circle_question_mark}/>
  </button>
  if @is_showing {
    <dialog.Dialog aria-label="Table manners" on.close={@is_showing = false}>
      <div class="stack">
        <h2 tabindex="-1" autofocus>"Table manners"</h2>
        <Manners/>
        <shortcuts.Sheet commands={@commands}/>
        <button on.click={@is_showing = false}>"Back to the table"</button>
      </div>
    </dialog.Dialog>
  }
}

view Manners() {
  <p>
    <b>"Fold"</b>
    " by dragging an edge or a corner of the napkin on your plate. An upright crease mirrors time, "
    "a level one mirrors pitch, and a diagonal one trades the two."
  </p>
  <p>
    <b>"Punch"</b>
    " by clicking the cloth. Shaded spots would put a second, a seventh or a tritone on some beat. "
    "You may punch them anyway."
  </p>
  <p>
    <b>"Nudge"</b>
    " a punch by pressing its chip, and then the arrows that appear, or the arrow keys. It moves one "
    "cell, on the napkin as it was folded for that punch, so its copies move in mirror image."
  </p>
  <p>
    <b>"Add a course"</b>
    " to follow one napkin with another, up to eight. Choose one in the row, by a click or the "
    "arrows, to put it on your plate."
  </p>
  <p>
    <b>"By keyboard,"</b>
    " Tab to the napkin. The arrows aim, Shift and the arrows pull a fold (mix two for a diagonal), "
    "and Enter makes the punch or the fold. On the harp, the up and down arrows pluck the strings."
  </p>
}
