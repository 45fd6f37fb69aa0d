// The machine clacks at each stitch, and rings a small bell when it joins what it shouldn't.
import browser
import icons { Icon }
import storage
import ../state/plan
import ../state/treadle

live is_on = storage.slot("trousers.sound", true)

var audio: AudioContext? = none
var has_pressed = false

// A shared link plays by itself. Until a press, the browser would save its notes up for one crash.
task wait_for_press {
  await Window.wait_for(["click", "keydown"])
  @has_pressed = true
}

task accompany {
  run while @is_on.value and @has_pressed
  restart on treadle.tick

  tick = treadle.tick else return
  if plan.result.sewing.stitches.any(stitch => stitch.tick == tick) {
    Speaker.strike(if tick % 2 == 0 { 310.0 } else { 230.0 }, 0.05)
  }

  if plan.result.blunders().any(blunder => blunder.tick == tick) { Speaker.strike(1320.0, 0.7) }
}

// Every note goes through this, so that a test can listen.
pub port Speaker {
  strike(frequency: F64, seconds: F64)
}

pub data WebAudio {}

pub WebAudio is Speaker {
  fn strike(self, frequency: F64, seconds: F64) { play(frequency, seconds) }
}

fn play(frequency: F64, seconds: F64) {
  if @audio is none and window.supports("AudioContext") { @audio = AudioContext() }
  context = @audio else return
  now = context.current_time
  tone = OscillatorNode(context, frequency: frequency, type: :triangle)
  volume = GainNode(context)
  volume.gain.set_value_at_time(0.12, now)
  volume.gain.exponential_ramp_to_value_at_time(0.001, now + seconds)
  tone.connect(volume)
  volume.connect(context.destination)
  tone.start(now)
  tone.stop(now + seconds)
}

pub view SoundSwitch() {
  <button
    class="icon ghost sound"
    aria-label={if @is_on.value { "Turn the sound off" } else { "Turn the sound on" }}
    on.click={@is_on.set(not @is_on.value)}
  >
    <Icon name={if @is_on.value { icons.volume_2 } else { icons.volume_x }}/>
  </button>
}
