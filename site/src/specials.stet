// Napkins that the page can fold and punch by itself, a move at a time, to show how it's done.
import icons { Icon }
import widgets/menus
import ./guest
import ./hand
import ./dinner { Tune }
import ./miniature { Miniature }
import ./motion
import ./napkin { Napkin }
import ./player
import ./recipe

table Special | label: Str   | method: Str {
  snowflake   | "Snowflake"  | "In quarters, then corner to corner"
  concertina  | "Concertina" | "Pleated, to rise and fall twice"
  staircase   | "Staircase"  | "Three diagonals make a long climb"
  parcel      | "Parcel"     | "Corners in, then folded off center"
}

table recipe_for(special: Special) -> Str {
  :snowflake  => "major_240_e8_s-8_sw-16_p11.2.0_p10.3.1_p9.4.2_u_u_p15.0.3_p14.9.4_p8.14.5_u"
  :concertina => "minor_280_e8_e12_p15.0.0_p14.4.1_p13.7.2_u_p12.9.3_p11.12.4_p9.11.5_p8.9.6_u"
  :staircase  => "pentatonic_320_se0_sw-16_sw-8_p2.0.0_p3.1.1_u_u_u_e6_p11.0.2_u"
  :parcel     => "hirajoshi_200_ne8_sw-24_e6_s-9_p10.5.0_p9.7.1_p7.2.2_p8.6.3_u_u_u_u"
}

fn Special.tune(self) -> Tune {
  recipe.parse_tune(recipe_for(self)) else panic("each special is tested")
}

action serve(special: Special) {
  restart if running

  dish = special.tune()
  var cloth = Napkin()
  hand.let_go()
  guest.be_served(Tune { ..dish, napkin: cloth })
  motion.settle()
  player.play()
  Window.scroll_into_view("folded")
  for move in recipe.moves(dish.napkin) {
    // As soon as the guest takes hold of the napkin, it's theirs.
    if guest.napkin != cloth or hand.pull is not none or guest.dinner.courses.size > 1 { return }
    _ = move.make(edit cloth)
    guest.watch_move(cloth)
    if move is :punch(_, _) { player.hear_punch() }
    await sleep(if move is :unfold { 500ms } else { 650ms })

    // Undo, or a nudge and its opposite, may have brought back a napkin that looks just like this.
    if guest.can_redo or guest.undoable == :nudge { return }
  }
}

pub view SpecialsMenu() {
  <menus.Menu class="ghost">
    view label() { "Specials" <Icon name={icons.chevron_down}/> }
    for special in Special.all {
      <menus.MenuItem aria-label="Serve the {special.label}" on.click={serve(special)}>
        <span class="dish">
          <Miniature napkin={special.tune().napkin}/>
          <span>{special.label}<small class="muted">{special.method}</small></span>
        </span>
      </menus.MenuItem>
    }
  </menus.Menu>
}

// A menu card, which lies on the score until there's something there to see.
pub view SpecialsCard() {
  if not guest.dinner.is_blank() or hand.pull is not none { return }
  <div class="menu-card">
    <h3>"House specials"</h3>
    <p class="wide-only">"Fold your own, or watch one of ours."</p>
    for special in Special.all {
      <button class="plain" on.click={serve(special)}>
        <Miniature napkin={special.tune().napkin}/>{special.label}
      </button>
    }
  </div>
}
