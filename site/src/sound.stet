// The shop's sounds, which are all short sliding tones.
import browser
import storage

live setting = storage.slot("sound", true)
pub live is_on = @setting.value

var audio: AudioContext? = none

pub fn toggle() {
  @setting.set(not @is_on)
  wake()
}

// A strict browser lets sound start or resume only during a click, a tap or a key press. Most tones
// come later than that, so call this in the gesture that leads to them.
pub action wake() {
  // A browser that refuses to resume may never answer.
  restart if running

  if not @is_on { return }
  if @audio is none and window.supports("AudioContext") { @audio = AudioContext() }
  context = @audio else return
  await context.resume() catch _ {}
}

// A drip's pitch rises as its tank fills.
pub fn drip(cups: Int) {
  pitch = 260.0 + 32.0 * F64(cups)
  slide(pitch, pitch * 2.0, 0.13)
}

pub fn gurgle() {
  for bubble in 0..3 {
    slide(150.0 + 40.0 * F64(bubble), 420.0, 0.07, delay: 0.06 * F64(bubble))
  }
}

pub fn refuse() { slide(220.0, 110.0, 0.3) }

pub fn cheer() {
  for i, pitch in [523.25, 659.25, 783.99, 1046.5] {
    slide(pitch, pitch, 0.6, delay: 0.15 + 0.1 * F64(i))
  }
}

fn slide(from: F64, to: F64, seconds: F64, delay: F64 = 0.0) {
  if not @is_on { return }
  context = @audio else return

  // Tones would pile up while the sound is suspended, and all play at once when it wakes.
  if context.state != :running and not wake.running { return }

  start = context.current_time + delay
  tone = OscillatorNode(context)
  tone.frequency.set_value_at_time(from, start)
  tone.frequency.exponential_ramp_to_value_at_time(to, start + seconds)
  volume = GainNode(context)
  volume.gain.set_value_at_time(0.12, start)
  volume.gain.exponential_ramp_to_value_at_time(0.001, start + seconds)
  tone.connect(volume)
  volume.connect(context.destination)
  tone.start(start)
  tone.stop(start + seconds)
}
