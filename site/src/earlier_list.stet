// The napkins that the guest had before this one.
import ./earlier
import ./journal { Tune }
import ./miniature { Miniature }
import ./recipe

pub view EarlierList() {
  <section aria-label="Earlier napkins" tabindex="-1">
    <h2>"Earlier napkins"</h2>
    if earlier.recipes.is_empty() {
      <p class="muted">
        "When another napkin replaces one that you've punched, yours is kept here."
      </p>
    }
    <ol>
      for i, entry in earlier.recipes key entry { <Entry number={i + 1} entry={entry}/> }
    </ol>
  </section>
}

view Entry(number: Int, entry: Str) {
  live tune = recipe.parse(entry)

  <li class="entry">
    if @tune is some(tune) {
      <div class="napkin">
        <Miniature napkin={tune.napkin}/>
        <span>{looks(tune)}<small class="muted">{sound(tune)}</small></span>
      </div>
    } else {
      <p class="muted">"Napkin {number} can't be read."</p>
    }
  </li>
}

fn looks(tune: Tune) -> Text {
  folds: Text = match tune.napkin.creases.size {
    0 => "open"
    1 => "folded once"
    2 => "folded twice"
    else => "folded {tune.napkin.creases.size} times"
  }

  "{tune.napkin.holes().size.with_noun("hole", "holes")}, {folds}"
}

fn sound(tune: Tune) -> Text { "{tune.tuning.label} at {tune.tempo}" }
