// The climb's sounds, which are off until they're asked for.
import browser
import icons { Icon }
import ./playback

// A browser allows sound only after a click, so this is made by the button.
var audio: AudioContext? = none
var is_on = false

// These are the semitones of a pentatonic scale, which the ledges go up.
const scale = [0, 2, 4, 7, 9]

live is_audible = @is_on and playback.phase == :climbing
live gripped_ledge = playback.stance.hooves.filter_map(hoof => hoof.grip).max()

task chime_for_each_grip {
  run while @is_audible
  restart on @gripped_ledge

  ledge = @gripped_ledge else return
  chime(scale[ledge % scale.size] + 12 * (ledge / scale.size))
}

task play_finale {
  run while @is_audible and playback.finale > 0.0

  tune = if playback.climb?.ending == :summit { [12, 16, 19, 24] } else { [-5, -6, -7, -13] }
  for semitones in tune {
    await sleep(170ms)
    chime(semitones)
  }
}

fn chime(semitones: Int) {
  context = @audio else return
  now = context.current_time
  tone = OscillatorNode(context, frequency: 330.0 * (F64(semitones) / 12.0).exp2(), type: :triangle)
  volume = GainNode(context)
  volume.gain.set_value_at_time(0.15, now)
  volume.gain.exponential_ramp_to_value_at_time(0.001, now + 0.7)
  tone.connect(volume)
  volume.connect(context.destination)
  tone.start(now)
  tone.stop(now + 0.7)
}

fn toggle() {
  if @audio is none and window.supports("AudioContext") { @audio = AudioContext() }
  @is_on = not @is_on
  if @is_on { chime(12) }
}

pub view SoundButton() {
  <button
    class="ghost icon"
    aria-label="Sound"
    data-tip="Sound"
    aria-pressed={@is_on}
    on.click={toggle()}
  >
    <Icon name={if @is_on { icons.volume_2 } else { icons.volume_x }}/>
  </button>
}
