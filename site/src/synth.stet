// Makes the page's sounds from sine waves, with Web Audio.
import browser
import ./score { Score, octave }
import ./speaker { Speaker }

// Do is the C above middle C.
const do_hertz = 523.25

// A sound that's scheduled for this very instant may lose its start.
const lead_seconds = 0.03

// An exponential fade can't reach zero.
const inaudible = 0.0001

data Partial { ratio: F64, volume: F64, seconds: F64 }

// The overtones that last are octaves, since any other would sound like an extra note of a chord.
// The last is the tick of ice being struck, which is over too soon to have a pitch.
const chime_partials = [
  Partial { ratio: 1.0, volume: 1.0, seconds: 4.8 },
  Partial { ratio: 2.0, volume: 0.22, seconds: 1.8 },
  Partial { ratio: 4.0, volume: 0.1, seconds: 0.7 },
  Partial { ratio: 9.4, volume: 0.06, seconds: 0.06 },
]

// Sounds go to `bus`, which is replaced at each hush, and from there to `output`.
data Desk { context: AudioContext, output: AudioNode, bus: GainNode }

// A browser allows sound only after a click or a key press, so the desk is made for the first note.
var open: Desk? = none

pub data Synth {}

pub Synth is Speaker {
  fn play(self, score: Score) { schedule(score) }
  fn hush(self) { replace_bus() }
}

fn schedule(score: Score) {
  if @open is none and window.supports("AudioContext") { @open = open_desk() }
  desk = @open else return
  if desk.context.state != :running { wake(desk.context) }

  var start = desk.context.current_time + lead_seconds
  for beat in score {
    // This keeps a chord about as loud as a single note.
    volume = 0.3 / F64(max(beat.sounds.size, 1)).sqrt()
    for sound in beat.sounds {
      match sound {
        :chime(cents) => chime(desk, hertz(cents), start, volume)
        :slide(from, to) => slide(desk, hertz(from), hertz(to), start)
      }
    }

    start += F64(beat.length.ms()) / 1000.0
  }
}

// A phone suspends a page's sound for a call, or while its screen is locked.
action wake(context: AudioContext) {
  restart if running

  // If the browser refuses, the next note asks again.
  await context.resume() catch _ { return }
}

fn replace_bus() {
  desk = @open else return
  desk.bus.gain.set_target_at_time(0, desk.context.current_time, 0.015)
  @open = Desk { ..desk, bus: new_bus(desk.context, desk.output) }
}

fn hertz(cents: Int) -> F64 { do_hertz * (F64(cents) / F64(octave)).exp2() }

expect hertz(octave) == 2.0 * do_hertz
expect (hertz(900) - 880.0).abs() < 0.01

// The compressor keeps a pile of quick notes from clipping.
fn open_desk() -> Desk {
  context = AudioContext()
  output = DynamicsCompressorNode(context, threshold: -10, knee: 6, ratio: 12)
  output.connect(context.destination)
  Desk { context, output, bus: new_bus(context, output) }
}

fn new_bus(context: AudioContext, output: AudioNode) -> GainNode {
  bus = GainNode(context)
  bus.connect(output)
  bus
}

// A sine wave that runs from `start` to `end`, and the control for its volume.
fn sine(desk: Desk, frequency: F64, start: F64, end: F64) -> (OscillatorNode, AudioParam) {
  wave = OscillatorNode(desk.context, frequency: frequency)
  volume = GainNode(desk.context, gain: 0)
  wave.connect(volume)
  volume.connect(desk.bus)
  wave.start(start)
  wave.stop(end)
  volume.gain.set_value_at_time(0, start)
  (wave, volume.gain)
}

fn chime(desk: Desk, frequency: F64, start: F64, volume: F64) {
  for partial in chime_partials {
    end = start + partial.seconds
    (_, gain) = sine(desk, frequency * partial.ratio, start, end)
    gain.linear_ramp_to_value_at_time(volume * partial.volume, start + 0.004)
    gain.exponential_ramp_to_value_at_time(inaudible, end)
  }
}

// The whistle holds its first pitch for a moment, so that the ear has something to compare with.
fn slide(desk: Desk, from: F64, to: F64, start: F64) {
  (wave, gain) = sine(desk, from, start, start + 0.56)
  wave.frequency.set_value_at_time(from, start + 0.16)
  wave.frequency.exponential_ramp_to_value_at_time(to, start + 0.36)
  gain.linear_ramp_to_value_at_time(0.09, start + 0.05)
  gain.set_value_at_time(0.09, start + 0.45)
  gain.linear_ramp_to_value_at_time(0, start + 0.55)
}
