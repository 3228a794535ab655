// The sound of the horns. It's made from the rings alone, so the ear learns no more than the eye.
import browser
import storage

// These are in hertz. Each ring adds to how fast the two notes beat against each other.
const pitch = 73.4
const beat_per_ring = 0.9

live muted = storage.slot("muted", false)
pub live is_muted: Bool = @muted.value

var speakers: AudioContext? = none
var note: GainNode? = none

pub fn toggle() {
  @muted.set(not @is_muted)
  if @is_muted { hush() } else { wake() }
}

pub fn hush() {
  if @note is some(playing) { playing.disconnect() }
  @note = none
}

// Some browsers allow sound only if it's set up during a click or a key press.
pub fn wake() {
  if @is_muted { return }
  if @speakers is none and window.supports("AudioContext") { @speakers = AudioContext() }
}

fn pitches(rings: Int) -> List<F64> {
  [-0.5, 0.5].map(side => pitch + side * beat_per_ring * F64(rings))
}

pub fn blow(rings: Int, length: Duration) {
  if @is_muted { return }
  context = @speakers else return
  start = context.current_time
  fade = start + F64(length.ms()) / 1000.0
  end = fade + 0.6

  // Brass grows brighter as it's blown harder.
  breath = BiquadFilterNode(context, type: :lowpass)
  swell(breath.frequency, 120.0, 850.0, start, fade, end)
  volume = GainNode(context)
  swell(volume.gain, 0.0, 0.14, start, fade, end)
  breath.connect(volume)
  volume.connect(context.destination)
  @note = volume

  for frequency in pitches(rings) {
    horn = OscillatorNode(context, type: :sawtooth, frequency: frequency)
    horn.connect(breath)
    horn.start(start)
    horn.stop(end)
  }
}

fn swell(control: AudioParam, quiet: F64, full: F64, start: F64, fade: F64, end: F64) {
  control.set_value_at_time(quiet, start)
  control.linear_ramp_to_value_at_time(full, start + 0.3)
  control.set_value_at_time(full, fade)
  control.linear_ramp_to_value_at_time(quiet, end)
}
