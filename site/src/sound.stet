// The player piano, and the projector's clatter.
import browser
import storage
import ./rules/show { Show }
import ./rules/tune

live muted = storage.slot("pedal-cinema-muted", false)
pub live is_on = not @muted.value

var audio: AudioContext? = none

pub fn toggle() { @muted.set(@is_on) }

// A browser allows sound only in answer to a key or a touch, so the pedal calls this.
pub fn wake() {
  if @audio is none and window.supports("AudioContext") { @audio = AudioContext() }
}

// A phone keeps the sound suspended until a touch has lifted.
pub action resume() {
  overlap if running

  context = @audio else return

  // If the browser refuses, the film is silent until the next touch.
  if context.state != :running {
    await context.resume() catch _ {}
  }
}

// Plays what goes with the frame that has just come into the gate.
pub fn accompany(show: Show) {
  context = @audio else return
  if not @is_on or context.state != :running { return }

  scene = show.reel.scene()
  strike(context, :square, 70, volume: 0.025, seconds: 0.015)
  for note in tune.notes_at(scene, show.reel.frame) {
    pitch = tune.hertz(note, scene.kind, show.bicycle.speed)
    strike(context, :triangle, pitch, volume: 0.14, seconds: 0.8)
    strike(context, :sine, 2.005 * pitch, volume: 0.04, seconds: 0.3)
  }
}

fn strike(context: AudioContext, wave: OscillatorType, hertz: F64, volume: F64, seconds: F64) {
  now = context.current_time
  tone = OscillatorNode(context, frequency: hertz, type: wave)
  envelope = GainNode(context)
  envelope.gain.set_value_at_time(volume, now)
  envelope.gain.exponential_ramp_to_value_at_time(0.001, now + seconds)
  tone.connect(envelope)
  envelope.connect(context.destination)
  tone.start(now)
  tone.stop(now + seconds)
}
