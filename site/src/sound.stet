// The street's sounds, which are all made on the spot, and are off until they're asked for.
import browser
import random
import ./rules/runoff { Drop }
import ./rules/world { World }

data Speaker { context: AudioContext, rain: GainNode, scratch: GainNode }

// Drops of itch play a pentatonic scale, so that any order of them is a tune.
const notes = [523.25, 587.33, 659.25, 783.99, 880.0, 1046.5]

pub var is_on = false
var speaker: Speaker? = none
var last_drip_phase = 0.0

// A browser allows sound only after a press, so the speaker is made for the first one.
pub fn toggle() {
  if @speaker is none and window.supports("AudioContext") {
    context = AudioContext()
    @speaker = Speaker { context, rain: hiss(context, 1400), scratch: hiss(context, 3200) }
  }

  @is_on = not @is_on
}

pub fn follow(world: World) {
  has_dripped = world.drip_phase < @last_drip_phase
  @last_drip_phase = world.drip_phase
  if not @is_on { return }
  Speaker { context, rain, scratch } = @speaker else return
  sustain(context, rain, if world.rain.is_let_in() { 0.05 } else { 0.018 })
  sustain(context, scratch, 0.14 * world.warmth.friction())
  if has_dripped and world.landed.first() is some(drop) and not drop.is_empty() {
    plink(context, drop)
  }
}

// Endless noise around one pitch, which is silent until its volume is turned up.
fn hiss(context: AudioContext, frequency: F64) -> GainNode {
  length = 60_000
  var rng = random.new(1), samples = List<F32>()
  for _ in 0..length { samples.push(F32(2.0 * rng.float() - 1.0)) }
  buffer = AudioBuffer(length: length, sample_rate: 22_050)
  buffer.copy_to_channel(samples, 0)

  source = AudioBufferSourceNode(context, buffer: buffer, loop_value: true)
  filter = BiquadFilterNode(context, frequency: frequency, q: 0.6, type: :bandpass)
  volume = GainNode(context, gain: 0)
  source.connect(filter)
  filter.connect(volume)
  volume.connect(context.destination)
  source.start()
  volume
}

// A sound dies away unless each frame renews it, so a hidden tab falls quiet.
fn sustain(context: AudioContext, volume: GainNode, level: F64) {
  now = context.current_time
  volume.gain.cancel_scheduled_values(now)
  volume.gain.set_target_at_time(level, now, 0.05)
  volume.gain.set_target_at_time(0, now + 0.25, 0.05)
}

fn plink(context: AudioContext, drop: Drop) {
  (pitch, level, seconds) = if drop.sparks > 0 {
    (notes[Random.below(notes.size)], 0.16, 1.4)
  } else {
    (420.0, 0.06, 0.14)
  }

  now = context.current_time
  tone = OscillatorNode(context)
  tone.frequency.set_value_at_time(pitch * 0.7, now)
  tone.frequency.exponential_ramp_to_value_at_time(pitch, now + 0.04)
  volume = GainNode(context)
  volume.gain.set_value_at_time(level, now)
  volume.gain.exponential_ramp_to_value_at_time(0.001, now + seconds)
  tone.connect(volume)
  volume.connect(context.destination)
  tone.start(now)
  tone.stop(now + seconds)
}
