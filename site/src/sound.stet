// The kitchen's noises, which are all made on the spot from a few tones.
import browser
import storage

pub live is_on = storage.slot("sound", true)

// A browser allows sound only after a click or a key press, so this is made for the first one.
var audio: AudioContext? = none

// A tone that slides from one pitch to another, in hertz, as it dies away.
data Tone { from: F64, to: F64, seconds: F64, volume: F64, delay: F64 = 0.0 }

pub fn toggle() { @is_on.set(not @is_on.value) }

pub fn flick() {
  play(Tone { from: 180.0, to: 620.0, seconds: 0.16, volume: 0.1 })
}

pub fn splat() {
  play(Tone { from: 240.0, to: 55.0, seconds: 0.17, volume: 0.35 })
}

pub fn drips(count: Int) {
  for i in 0..min(count, 8) {
    pitch = 500.0 + F64(Random.below(700))
    play(Tone { from: pitch, to: pitch * 1.7, seconds: 0.05, volume: 0.06, delay: 0.025 * F64(i) })
  }
}

pub fn bell() {
  for (pitch, volume) in [(1760.0, 0.1), (2650.0, 0.04), (4700.0, 0.02)] {
    play(Tone { from: pitch, to: pitch, seconds: 1.3, volume })
  }
}

// A rising chord, and then a chime as each star comes out.
pub fn fanfare(stars: Int) {
  for i, pitch in [392.0, 494.0, 587.0, 784.0, 988.0] {
    play(Tone { from: pitch, to: pitch, seconds: 0.9, volume: 0.08, delay: 0.2 * F64(i) })
  }

  for i in 0..stars {
    play(Tone { from: 1568.0, to: 1568.0, seconds: 1.3, volume: 0.1, delay: 1.6 + 0.3 * F64(i) })
  }
}

fn play(tone: Tone) {
  if not @is_on.value { return }
  if @audio is none and window.supports("AudioContext") { @audio = AudioContext() }
  context = @audio else return
  start = context.current_time + tone.delay
  end = start + tone.seconds

  oscillator = OscillatorNode(context, type: :sine)
  oscillator.frequency.set_value_at_time(tone.from, start)
  oscillator.frequency.exponential_ramp_to_value_at_time(tone.to, end)
  loudness = GainNode(context)
  loudness.gain.set_value_at_time(tone.volume, start)
  loudness.gain.exponential_ramp_to_value_at_time(0.001, end)
  oscillator.connect(loudness)
  loudness.connect(context.destination)
  oscillator.start(start)
  oscillator.stop(end)
}
