// The hiss of moving sand and the hush of the breeze, both made from filtered noise.
import browser
import random
import ./garden/grid { Point, distance }

// A tool that's going this many cells a second is as loud as it gets.
const loudest_speed = 400.0

data Voices { context: AudioContext, sand: GainNode, breeze: GainNode }

pub var is_on = false

// A browser allows sound only after a click, so these are made when it's first switched on.
var voices: Voices? = none

var last_contact: Point? = none

pub fn switch_to(is_on: Bool) {
  @is_on = is_on
  if is_on and @voices is none and window.supports("AudioContext") {
    context = AudioContext()
    @voices = Voices { context, sand: hiss(context, 2400.0), breeze: hiss(context, 380.0) }
  }
}

// Call this for each frame. `contact` is where a tool is touching the sand, and `wind` is how long
// the breeze has been blowing, if it is.
pub fn follow(contact: Point?, wind: F64?, seconds: F64) {
  speed = match (@last_contact, contact) {
    (some(from), some(to)) if seconds > 0.0 => distance(from, to) / seconds
    else => 0.0
  }

  @last_contact = contact
  if @is_on and @voices is some(voices) {
    now = voices.context.current_time
    swell(voices.sand, 0.12 * min(speed / loudest_speed, 1.0).sqrt(), now)
    swell(voices.breeze, wind.map(time => 0.16 + 0.07 * (time * 0.7).sin()) else 0.0, now)
  }
}

// The sound dies away unless it's renewed, so a hidden tab, which gets no frames, falls silent.
fn swell(voice: GainNode, volume: F64, now: F64) {
  voice.gain.cancel_scheduled_values(now)
  voice.gain.set_target_at_time(volume, now, 0.06)
  voice.gain.set_target_at_time(0.0, now + 0.25, 0.1)
}

// Endless noise round one frequency, which is silent until its gain is raised.
fn hiss(context: AudioContext, frequency: F64) -> GainNode {
  var rng = random.new(7)
  samples = List.filled_by(96_000, _ => F32(rng.float() * 2.0 - 1.0))
  buffer = AudioBuffer(length: samples.size, sample_rate: 48_000)
  buffer.copy_to_channel(Float32Array(samples), 0)

  source = AudioBufferSourceNode(context, buffer: buffer, loop_value: true)
  filter = BiquadFilterNode(context, type: :bandpass, frequency: frequency, q: 0.7)
  volume = GainNode(context, gain: 0.0)
  source.connect(filter)
  filter.connect(volume)
  volume.connect(context.destination)
  source.start()
  volume
}
