// The marks that show what a punch would do, before it's made.
import ./geometry
import ./grid { Cell }
import ./guest
import ./linen
import ./svg
import ./warnings { Clash }

live shaded = warnings.shaded_spots(guest.napkin, guest.tuning)

pub view Shades() {
  <g>
    for spot in @shaded.sour key (spot.x, spot.y) { <Sour transform={svg.on_cell(spot)}/> }
  </g>
  <g>
    for spot in @shaded.tart key (spot.x, spot.y) { <Tart transform={svg.on_cell(spot)}/> }
  </g>
}

// The two shades have different textures, so they can be told apart without their colors.
view Sour(...g) {
  <g class="sour" ...>
    <rect x="-0.47" y="-0.47" width="0.94" height="0.94" rx="0.08"/>
    <path d="M -0.42 -0.42 L 0.42 0.42 M -0.42 0.02 L -0.02 0.42 M 0.02 -0.42 L 0.42 -0.02"/>
  </g>
}

view Tart(...g) {
  <g class="tart" ...>
    <rect x="-0.47" y="-0.47" width="0.94" height="0.94" rx="0.08"/>
    <path d="M -0.25 -0.25 h 0 M 0.25 -0.25 h 0 M -0.25 0.25 h 0 M 0.25 0.25 h 0"/>
  </g>
}

pub view Legend() {
  <p class="legend muted">
    "Clashes with"
    <span>
      <svg viewBox="-0.5 -0.5 1 1" aria-hidden="true"><Sour transform="scale(1 -1)"/></svg>"a note"
    </span>
    <span><svg viewBox="-0.5 -0.5 1 1" aria-hidden="true"><Tart/></svg>"its own copy"</span>
  </p>
}

// The punch, hovering over the folded napkin.
pub view Sight(spot: Cell) {
  <g class="sight" transform={svg.on_cell(spot)}>
    match guest.napkin.refusal(spot) {
      none => {
        <circle r={linen.hole_radius} fill={guest.napkin.next_dye().color}/>
        <path d="M 0.3 0 H 0.6 M -0.3 0 H -0.6 M 0 0.3 V 0.6 M 0 -0.3 V -0.6"/>
      }
      some(:no_cloth) => <circle r="0.12" fill="#b1c3b9"/>
      some(:already_punched) => <circle r="0.48" fill="none"/>
      some(:on_crease) => {
        <circle r="0.22" fill="#e6e6e6"/>
        <path d="M -0.15 -0.15 L 0.15 0.15"/>
      }
    }
  </g>
}

// Where the punch's copies would be on the opened napkin, with a line for each clash.
pub view Copies(spot: Cell) {
  live forecast = warnings.forecast(guest.napkin, guest.tuning, spot)
  live color = guest.napkin.next_dye().color

  if guest.napkin.refusal(spot) is not none { return }
  for i, clash in @forecast.with_old key i { <path class="link old" d={link(clash)}/> }
  for i, clash in @forecast.with_own key i { <path class="link own" d={link(clash)}/> }
  <g fill={@color} stroke={@color}>
    for cell in @forecast.copies key (cell.x, cell.y) {
      <circle class="copy" transform={svg.on_cell(cell)} r={linen.hole_radius}/>
    }
  </g>
}

// It bows to the side, so that it doesn't run through the notes in between.
fn link(clash: Clash) -> Text {
  (from, to) = (geometry.middle(clash.note), geometry.middle(clash.other))
  "M {from.x} {from.y} C {from.x + 1.0} {from.y} {to.x + 1.0} {to.y} {to.x} {to.y}"
}
