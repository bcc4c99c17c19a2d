// The workshop's sounds, which are made on the spot from noise and sine waves.
import browser
import random
import storage
import ./rules/stroke

live muting = storage.slot("muted", false)
pub live is_muted = @muting.value

// A browser allows sound only after a click or a key, so this is made for the first one.
var speakers: AudioContext? = none

pub fn toggle() { @muting.set(not @is_muted) }

fn open_speakers() -> AudioContext? {
  if @is_muted { return none }
  if @speakers is none and window.supports("AudioContext") { @speakers = AudioContext() }
  @speakers
}

// Steel hisses on wet clay, and growls when it digs in.
pub fn scrape(is_gouge: Bool) {
  context = open_speakers() else return
  start = context.current_time + stroke.cut_begins
  end = context.current_time + stroke.cut_ends

  hiss = AudioBufferSourceNode(context, buffer: noise(context), loop_value: true)
  pitch = if is_gouge { 260.0 } else { 1100.0 }
  filter = BiquadFilterNode(context, type: :bandpass, q: 1.1)
  filter.frequency.set_value_at_time(pitch, start)
  filter.frequency.linear_ramp_to_value_at_time(1.8 * pitch, end)
  hiss.connect(filter)
  filter.connect(swell(context, start, start + 0.5, end + 0.8, if is_gouge { 0.6 } else { 0.2 }))
  hiss.start(start)
  hiss.stop(end + 0.8)
}

// A good pot rings as it cools, with a rising note for each star. A spoiled one thuds.
pub fn ring(stars: Int) {
  context = open_speakers() else return
  if stars == 0 { strike(context, 150.0, 0.0, 0.3) }
  for index, pitch in [784.0, 988.0, 1319.0][..stars] {
    strike(context, pitch, 0.16 * F64(index), 1.6)
  }
}

fn strike(context: AudioContext, pitch: F64, delay: F64, seconds: F64) {
  start = context.current_time + delay

  // A bowl's overtone isn't in tune with its note, which is what makes it sound like pottery.
  for (ratio, loudness) in [(1.0, 0.12), (2.7, 0.03)] {
    tone = OscillatorNode(context, frequency: pitch * ratio)
    tone.connect(swell(context, start, start + 0.005, start + seconds / ratio, loudness))
    tone.start(start)
    tone.stop(start + seconds)
  }
}

// Returns a way to the speakers that opens until `peak`, and then fades.
fn swell(context: AudioContext, start: F64, peak: F64, end: F64, loudness: F64) -> GainNode {
  volume = GainNode(context)
  volume.gain.set_value_at_time(0.0, start)
  volume.gain.linear_ramp_to_value_at_time(loudness, peak)
  volume.gain.exponential_ramp_to_value_at_time(0.001, end)
  volume.connect(context.destination)
  volume
}

fn noise(context: AudioContext) -> AudioBuffer {
  var generator = random.new(1)
  samples = List.filled_by(16_000, _ => F32(2.0 * generator.float() - 1.0))
  buffer = context.create_buffer(1, samples.size, 22_050)
  buffer.copy_to_channel(samples, 0)
  buffer
}
