// Plays a score's waves with Web Audio. Only a browser can run this, so test/listen.py checks it.
import browser
import ./score { Score }
import ./speaker { Speaker }
import ./waves { Change, Wave, waves_for }

// A sound that's scheduled for this very instant may lose its start.
const lead_seconds = 0.03

// Sounds go to `bus`, which is replaced at each hush, and from there to `output`.
data Desk { context: AudioContext, output: AudioNode, bus: GainNode }

// A browser allows sound only after a click or a key press, so the desk is made for the first note.
var open: Desk? = none

pub data Synth {}

pub Synth is Speaker {
  fn play(self, score: Score) { schedule(score) }
  fn hush(self) { replace_bus() }
}

fn schedule(score: Score) {
  if @open is none and window.supports("AudioContext") { @open = open_desk() }
  desk = @open else return
  if desk.context.state != :running { wake(desk.context) }

  zero = desk.context.current_time + lead_seconds
  for wave in waves_for(score) { play_wave(desk, wave, zero + seconds(wave.start)) }
}

// A phone suspends a page's sound for a call, or while its screen is locked.
action wake(context: AudioContext) {
  restart if running

  // If the browser refuses, the next note asks again.
  await context.resume() catch _ { return }
}

fn replace_bus() {
  desk = @open else return
  desk.bus.gain.set_target_at_time(0, desk.context.current_time, 0.015)
  @open = Desk { ..desk, bus: new_bus(desk.context, desk.output) }
}

// The compressor keeps a pile of quick notes from clipping.
fn open_desk() -> Desk {
  context = AudioContext()
  output = DynamicsCompressorNode(context, threshold: -10, knee: 6, ratio: 12)
  output.connect(context.destination)
  Desk { context, output, bus: new_bus(context, output) }
}

fn new_bus(context: AudioContext, output: AudioNode) -> GainNode {
  bus = GainNode(context)
  bus.connect(output)
  bus
}

fn seconds(time: Duration) -> F64 { F64(time.ms()) / 1000.0 }

fn play_wave(desk: Desk, wave: Wave, start: F64) {
  sine = OscillatorNode(desk.context, frequency: wave.hertz)
  volume = GainNode(desk.context, gain: 0)
  sine.connect(volume)
  volume.connect(desk.bus)
  sine.start(start)
  sine.stop(start + seconds(wave.length))
  volume.gain.set_value_at_time(0, start)
  for change in wave.pitch_changes { apply(change, sine.frequency, start) }
  for change in wave.volume_changes { apply(change, volume.gain, start) }
}

fn apply(change: Change, control: AudioParam, start: F64) {
  time = start + seconds(change.at)
  _ = match change.curve {
    :jump => control.set_value_at_time(change.to, time)
    :straight => control.linear_ramp_to_value_at_time(change.to, time)
    :exponential => control.exponential_ramp_to_value_at_time(change.to, time)
  }
}
