// A small harp, laid on its side so that each string is level with its row of the napkin.
import math { tau }
import ./geometry { Point }
import ./grid
import ./guest
import ./player
import ./svg

const soundboard_x = -1.75

// The neck is the S-curve that makes the low strings long and the high ones short.
fn neck_x(y: F64) -> F64 {
  along = y / F64(grid.side)
  -6.35 + 3.0 * along - 0.7 * (tau * along).sin()
}

fn neck() -> Text {
  svg.points(List.filled_by(4 * grid.side + 3, i => {
    y = F64(i - 1) / 4.0
    Point(neck_x(y), y)
  }))
}

pub view Harp() {
  live frame = "M {neck()} Q -2.8 16.9 -1.7 16.35"

  <linearGradient id="wood">
    <stop offset="0" stop-color="#d9a45c"/>
    <stop offset="0.5" stop-color="#b87535"/>
    <stop offset="1" stop-color="#7c451c"/>
  </linearGradient>
  <path class="wood pillar" d="M -6.3 -0.35 Q -4 -0.85 -1.9 -0.35"/>
  <path class="inlay" d="M -6.3 -0.35 Q -4 -0.85 -1.9 -0.35"/>
  <path class="wood" d={@frame}/>
  <path class="grain" d={@frame}/>
  <path
    fill="url(#wood)"
    d="M -1.95 16.5 Q -1.65 16.9 -1.35 16.5 L -1.3 -0.3 Q -1.95 -1.2 -2.65 -0.3 Z"
  />
  <g transform="translate(-6.35 -0.35)">
    <circle r="0.6" fill="#a9672e"/>
    <path
      class="inlay"
      d="M 0 0 a 0.1 0.1 0 0 1 0.2 0 a 0.24 0.24 0 0 1 -0.48 0 a 0.36 0.36 0 0 1 0.72 0"
    />
  </g>
  <Strings/>
}

view Strings() {
  var chosen = 0

  fn press_key(event: KeyEvent) {
    if event.ctrl or event.alt or event.meta { return }
    match event.key {
      "ArrowUp" => @chosen = min(@chosen + 1, grid.side - 1)
      "ArrowDown" => @chosen = max(@chosen - 1, 0)
      "Enter" | " " => {}
      else => return
    }

    event.prevent_default()
    player.pluck_by_hand(@chosen)
  }

  <g
    class="strings"
    role="application"
    tabindex="0"
    aria-label="The harp. The up and down arrows pluck the next string, and Enter plucks it again."
    on.keydown={press_key(event)}
  >
    for row in 0..grid.side { <HarpString row={row} is_chosen={row == @chosen}/> }
  </g>
}

view HarpString(row: Int, is_chosen: Bool) {
  live y = F64(row) + 0.5
  live length = soundboard_x - neck_x(@y)

  <g
    class="string"
    class.chosen={is_chosen}
    class.keynote={guest.tuning.is_keynote(row)}
    transform="translate({neck_x(@y)} {@y})"
  >
    <line x2={@length}/>
    // Each pluck has a new key, which starts its animation again.
    if player.plucks.get(row) is some(pluck) {
      <path
        key={pluck.number}
        id="blur-{row}"
        class="blur"
        fill={pluck.dye?.color else "#fdf8ec"}
        d="M 0 0 Q {@length / 2.0} 0.5 {@length} 0 Q {@length / 2.0} -0.5 0 0"
      />
    }
    <circle r="0.12" fill="#f6dc9a"/>
    <circle cx={@length} r="0.07" fill="#3d210c"/>
  </g>
}
