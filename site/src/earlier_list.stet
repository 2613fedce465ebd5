// Earlier napkins as the page shows it, with the buttons that choose, add and remove an entry.
import icons { Icon }
import widgets/dialog
import widgets/toasts
import ./double_press
import ./earlier
import ./guest
import ./dinner { Course, Dinner, max_courses }
import ./miniature { Miniature }
import ./recipe

pub view EarlierList() {
  <section id="earlier" aria-label="Earlier napkins" tabindex="-1">
    <h2>"Earlier napkins"</h2>
    if earlier.has_waiting_changes {
      <p class="alert warning" role="alert">
        "This browser can't store the list. Nothing more is saved until it can, so that a reload "
        "brings back the last napkin that was."
      </p>
    }
    if earlier.entries.is_empty() {
      <p class="muted">
        "When another napkin replaces one that you've punched, yours is kept here."
      </p>
    }
    <ol>
      for i, entry in earlier.entries key entry { <Entry number={i + 1} entry={entry}/> }
    </ol>
  </section>
}

view Entry(number: Int, entry: Str) {
  live dinner = recipe.parse_dinner(entry)

  <li class="entry">
    if @dinner is some(dinner) {
      <button
        class="plain napkin"
        class.several={dinner.courses.size > 1}
        aria-label="Choose napkin {number}: {looks(dinner)}, {sound(dinner)}"
        on.click={choose(dinner, event)}
      >
        <span class="pictures">
          for course in dinner.courses { <Miniature napkin={course.tune.napkin}/> }
        </span>
        <span>{looks(dinner)}<small class="muted">{sound(dinner)}</small></span>
      </button>
      <button
        class="small add"
        aria-label="Add to dinner: napkin {number}"
        on.click={add(dinner, event)}
      >
        "Add to dinner"
      </button>
    } else {
      <p class="muted">"Napkin {number} can't be read."</p>
    }
    <button
      class="ghost icon"
      aria-label="Remove napkin {number}"
      data-tip="Remove this napkin"
      on.click={ask_to_remove(entry)}
    >
      <Icon name={icons.trash_2}/>
    </button>
  </li>
}

fn choose(dinner: Dinner, click: PointerEvent) {
  double_press.shield_after(click)
  guest.reclaim(dinner)
  Window.scroll_into_view("folded")
}

fn add(dinner: Dinner, click: PointerEvent) {
  double_press.shield_after(click)
  if guest.add_to_dinner(dinner) {
    Window.scroll_into_view("folded")
  } else {
    total = guest.dinner.courses.size + dinner.courses.size
    toasts.show(
      "That would make {total} courses, and a dinner has room for {max_courses}.",
      kind: :warning,
    )
  }
}

action ask_to_remove(entry: Text) {
  skip if running

  detail = recipe.parse_dinner(entry).map(dinner => "{looks(dinner)}. {sound(dinner)}.") else ""
  if await dialog.confirm(
    "Remove this napkin for good?",
    detail: detail,
    accept: "Remove",
    is_destructive: true,
  ) {
    guest.remove_entry(entry)
    Window.focus("earlier")
  }
}

fn looks(dinner: Dinner) -> Text {
  holes = dinner.courses.sum(course => course.tune.napkin.holes().size).with_noun("hole", "holes")
  [only] = dinner.courses else return "{holes}, {dinner.courses.size} courses"
  folds: Text = match only.tune.napkin.creases.size {
    0 => "open"
    1 => "folded once"
    2 => "folded twice"
    else => "folded {only.tune.napkin.creases.size} times"
  }

  "{holes}, {folds}"
}

fn sound(dinner: Dinner) -> Text { dinner.courses.map(sound_of_course).join(", ") }

fn sound_of_course(course: Course) -> Text {
  manner = "{course.tune.tuning.label} at {course.tune.tempo}"
  if course.times == 1 { manner } else { "{manner} ×{course.times}" }
}
