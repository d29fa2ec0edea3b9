// A drink sounds as a run of drips, which climbs higher the fuller the hole was.
import browser
import storage
import ./rules/hole { Sip }

const scale: List<F64> = [262.0, 392.0, 523.0, 587.0, 659.0, 784.0, 1047.0]

live setting = storage.slot("sound", true, shows_notice: false)
pub live is_on = @setting.value
pub live has_failed_to_save = @setting.has_failed

// A browser allows sound only after a click or a key press, so this is made for the first drink.
var audio: AudioContext? = none

pub fn toggle() { @setting.set(not @is_on) }

fn notes_for(sip: Sip) -> List<F64> { scale[..1 + sip.drops * (scale.size - 1) / sip.capacity] }

expect notes_for(Sip { hop: 1, gap: none, drops: 2, capacity: 20 }) == [262.0]
expect notes_for(Sip { hop: 1, gap: none, drops: 20, capacity: 20 }) == scale

pub fn drink(sip: Sip) {
  if not @is_on { return }
  if @audio is none and window.supports("AudioContext") { @audio = AudioContext() }
  context = @audio else return
  for i, pitch in notes_for(sip) { drip(context, pitch, context.current_time + F64(i) * 0.055) }
}

fn drip(context: AudioContext, pitch: F64, at: F64) {
  tone = OscillatorNode(context, type: :sine)
  tone.frequency.set_value_at_time(pitch * 0.7, at)
  tone.frequency.exponential_ramp_to_value_at_time(pitch, at + 0.03)
  volume = GainNode(context)
  volume.gain.set_value_at_time(0.09, at)
  volume.gain.exponential_ramp_to_value_at_time(0.001, at + 0.25)
  tone.connect(volume)
  volume.connect(context.destination)
  tone.start(at)
  tone.stop(at + 0.25)
}
