// The controls for the music.
import icons { Icon }
import ./guest
import ./player
import ./tuning { Tuning, fastest, slowest }

pub view PlayBar() {
  <div class="bar">
    <button class="primary" disabled={not player.has_music} on.click={player.toggle()}>
      if player.is_playing {
        <Icon name={icons.pause}/>"Pause"
      } else {
        <Icon name={icons.play}/>"Play"
      }
    </button>
    <label>
      "Tempo"
      <input
        type="range"
        min={slowest}
        max={fastest}
        step="10"
        value={guest.tempo}
        on.input={guest.set_tempo(value)}
      />
    </label>
    <select
      class="end"
      aria-label="Tuning"
      value={guest.tuning}
      on.change={guest.set_tuning(value)}
    >
      for choice in Tuning.all { <option value={choice.name}>{choice.label}</option> }
    </select>
  </div>
}
