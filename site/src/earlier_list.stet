// The napkins that the guest had before this one.
import icons { Icon }
import widgets/dialog
import ./earlier
import ./guest
import ./dinner { Tune }
import ./miniature { Miniature }
import ./recipe

pub view EarlierList() {
  <section id="earlier" aria-label="Earlier napkins" tabindex="-1">
    <h2>"Earlier napkins"</h2>
    if earlier.has_failed {
      <p class="alert warning" role="alert">
        "This browser can't store the list. Nothing more is saved until it can, so that a reload "
        "brings back the last napkin that was."
      </p>
    }
    if earlier.recipes.is_empty() {
      <p class="muted">
        "When another napkin replaces one that you've punched, yours is kept here."
      </p>
    }
    <ol>
      for i, entry in earlier.recipes key entry { <Entry number={i + 1} entry={entry}/> }
    </ol>
  </section>
}

view Entry(number: Int, entry: Str) {
  live tune = recipe.parse(entry)

  <li class="entry">
    if @tune is some(tune) {
      <button
        class="plain napkin"
        aria-label="Choose napkin {number}: {looks(tune)}, {sound(tune)}"
        on.click={choose(tune)}
      >
        <Miniature napkin={tune.napkin}/>
        <span>{looks(tune)}<small class="muted">{sound(tune)}</small></span>
      </button>
    } else {
      <p class="muted">"Napkin {number} can't be read."</p>
    }
    <button
      class="ghost icon"
      aria-label="Remove napkin {number}"
      data-tip="Remove this napkin"
      on.click={ask_to_remove(entry)}
    >
      <Icon name={icons.trash_2}/>
    </button>
  </li>
}

fn choose(tune: Tune) {
  guest.reclaim(tune)
  Window.scroll_into_view("folded")
}

action ask_to_remove(entry: Text) {
  skip if running

  detail = recipe.parse(entry).map(tune => "{looks(tune)}. {sound(tune)}.") else ""
  if await dialog.confirm(
    "Remove this napkin for good?",
    detail: detail,
    accept: "Remove",
    is_destructive: true,
  ) {
    guest.discard(entry)
    Window.focus("earlier")
  }
}

fn looks(tune: Tune) -> Text {
  folds: Text = match tune.napkin.creases.size {
    0 => "open"
    1 => "folded once"
    2 => "folded twice"
    else => "folded {tune.napkin.creases.size} times"
  }

  "{tune.napkin.holes().size.with_noun("hole", "holes")}, {folds}"
}

fn sound(tune: Tune) -> Text { "{tune.tuning.label} at {tune.tempo}" }
