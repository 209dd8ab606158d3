// A balafon, which follows what happens on the screen.
import browser
import icons { Icon }
import storage
import ./play
import ./walk

live is_on = storage.slot("sound", false)

// A browser allows sound only after a click or a key press, so this is made for the first note.
var audio: AudioContext? = none

pub view SoundSwitch() {
  <button
    class="icon"
    aria-label="Sound"
    title="Sound"
    aria-pressed={@is_on.value}
    on.click={toggle()}
  >
    <Icon name={if @is_on.value { icons.volume_2 } else { icons.volume_x }}/>
  </button>
}

fn toggle() {
  @is_on.set(not @is_on.value)
  strike([0, 7], 0.12)
}

// Notes are semitones above middle C.
const strut: List<Int> = [-5, 0, 4, 0, 2, -3, -5, 2, 7, 4, 2, 0]

task play_footsteps {
  run while walk.beat == :walking and @is_on.value

  loop {
    for note in strut {
      if Window.is_visible() { strike([note], 0.07) }
      await sleep(150ms)
    }
  }
}

task play_outcome {
  run while walk.beat == :halted
  restart on walk.course

  if play.current.is_won() {
    strike([0, 4, 7, 9, 12, 9, 12, 16, 19, 24], 0.14)
  } else if play.current.is_over() {
    strike([7, 3, 0, -5, -12], 0.14)
  } else if play.exits.last()?.call is not none {
    strike([21, 24, 21, 24, 21, 16], 0.16)
  }
}

fn strike(notes: [Int], loudness: F64) {
  if @is_on.value { Balafon.strike(notes, loudness) }
}

// It's a port so that a test can listen.
pub port Balafon {
  strike(notes: [Int], loudness: F64)
}

pub data WebAudio {}

pub WebAudio is Balafon {
  fn strike(self, notes: [Int], loudness: F64) { synthesize(notes, loudness) }
}

fn synthesize(notes: [Int], loudness: F64) {
  if @audio is none and window.supports("AudioContext") { @audio = AudioContext() }
  context = @audio else return
  for i, note in notes {
    start = context.current_time + 0.08 * F64(i)
    tone = OscillatorNode(context, frequency: 261.63 * (F64(note) / 12.0).exp2(), type: :triangle)
    volume = GainNode(context)
    volume.gain.set_value_at_time(loudness, start)
    volume.gain.exponential_ramp_to_value_at_time(0.001, start + 0.35)
    tone.connect(volume)
    volume.connect(context.destination)
    tone.start(start)
    tone.stop(start + 0.35)
  }
}
