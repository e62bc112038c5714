// Each wave has a note, which rings as its crest gets to the floe. A tight set is a chord.
import browser
import random
import storage
import ./rules/cues { Cue }
import ./rules/lane { Lane }

live muted = storage.slot("muted", false)
pub live is_on = not @muted.value

var audio: AudioContext? = none

// A browser allows sound only after a click or a key press, so this is called from one.
pub fn wake() {
  if @audio is none and window.supports("AudioContext") { @audio = AudioContext() }
}

pub fn toggle() { @muted.set(@is_on) }

// A longer wave has a lower note, in hertz.
table note_of(lane: Lane) -> F64 {
  :ripple => 659.25
  :chop   => 523.25
  :roller => 392.0
  :surge  => 329.63
  :swell  => 261.63
}

pub fn play(cue: Cue) {
  if not @is_on { return }
  context = @audio else return
  match cue {
    :run(lane) => tone(context, note_of(lane) / 2.0, rise: 0.7, length: 1.8)
    :arrival(lane) => tone(context, note_of(lane), rise: 0.02, length: 2.2)
    :breath => hiss(context, 900.0)
    :overboard => hiss(context, 2_200.0)
  }
}

fn tone(context: AudioContext, frequency: F64, rise: F64 = 0.0, length: F64 = 1.0) {
  source = OscillatorNode(context, frequency: frequency, type: :triangle)
  source.connect(envelope(context, rise, length))
  source.start()
  source.stop(context.current_time + length)
}

// A burst of noise around one pitch, for a blow or a splash.
fn hiss(context: AudioContext, frequency: F64) {
  var dice = random.new(1)
  samples = List.filled_by(30_000, _ => F32(dice.float() * 5.0 - 2.5))
  noise = context.create_buffer(1, samples.size, 44_100)
  noise.copy_to_channel(samples, 0)
  source = AudioBufferSourceNode(context, buffer: noise)
  filter = BiquadFilterNode(context, type: :bandpass, frequency: frequency)
  source.connect(filter)
  filter.connect(envelope(context, 0.04, 0.68))
  source.start()
}

fn envelope(context: AudioContext, rise: F64, length: F64) -> GainNode {
  now = context.current_time
  volume = GainNode(context)
  volume.gain.set_value_at_time(0, now)
  volume.gain.linear_ramp_to_value_at_time(0.12, now + rise)
  volume.gain.exponential_ramp_to_value_at_time(0.001, now + length)
  volume.connect(context.destination)
  volume
}
