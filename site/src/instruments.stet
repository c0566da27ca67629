// Makes every sound out of sine waves, with Web Audio.
import browser
import random
import ./disc { Note }
import ./speaker { Cue, Sound }

// One of the sine waves in a sound. `ratio` is its pitch over the note's, and the times are
// seconds.
data Partial { ratio: F64, level: F64, attack: F64, decay: F64 }

// A struck bar rings with overtones that aren't in tune with it, and that die away first.
const struck_bronze: List<Partial> = [
  Partial { ratio: 1.0, level: 0.26, attack: 0.003, decay: 2.2 },
  Partial { ratio: 2.003, level: 0.06, attack: 0.003, decay: 1.1 },
  Partial { ratio: 2.76, level: 0.04, attack: 0.002, decay: 0.4 },
  Partial { ratio: 5.4, level: 0.025, attack: 0.001, decay: 0.14 },
]

const breath: List<Partial> = [
  Partial { ratio: 1.0, level: 0.27, attack: 0.03, decay: 1.2 },
  Partial { ratio: 2.0, level: 0.1, attack: 0.04, decay: 0.9 },
  Partial { ratio: 3.0, level: 0.045, attack: 0.04, decay: 0.6 },
]

const tick: List<Partial> = [
  Partial { ratio: 1.0, level: 0.07, attack: 0.001, decay: 0.06 },
  Partial { ratio: 9.3, level: 0.02, attack: 0.001, decay: 0.03 },
]

// A sine wave that has been scheduled, and the time at which it stops.
data Wave { oscillator: OscillatorNode, end: F64 }

// Sounds go into `bus`, and from there through `room` and `limiter` to the loudspeakers.
pub type Rig {
  pub readonly context: AudioContext,
  limiter: DynamicsCompressorNode,
  room: GainNode,
  bus: GainNode,
  waves: List<Wave> = [],
}

// By this many seconds after it's hushed, a sound has faded to nothing.
const fade_time = 0.25

pub fn Rig.new(context: AudioContext) -> Rig {
  limiter = DynamicsCompressorNode(context, threshold: -10, knee: 8, ratio: 8)
  limiter.connect(context.destination)
  room = GainNode(context, gain: 0.8)
  room.connect(limiter)
  room
    .connect(ConvolverNode(context, buffer: echoes(context)))
    .connect(GainNode(context, gain: 0.3))
    .connect(limiter)
  Rig { context, limiter, room, bus: new_bus(context, room) }
}

fn new_bus(context: AudioContext, room: GainNode) -> GainNode {
  bus = GainNode(context)
  bus.connect(room)
  bus
}

// A second of fading noise stands in for the echoes of a small hall.
fn echoes(context: AudioContext) -> AudioBuffer {
  length = context.sample_rate.to_int_clamped(1, 200_000)
  buffer = context.create_buffer(2, length, context.sample_rate)
  var rng = random.new(1)
  for channel in 0..2 {
    samples =
      List.filled_by(length, i => F32((rng.float() - 0.5) * (1.0 - F64(i) / F64(length)).powi(3)))
    buffer.copy_to_channel(samples, channel)
  }

  buffer
}

pub fn Rig.play(edit self, cues: [Cue]) {
  now = @context.current_time + 0.01
  @waves.retain(wave => wave.end > now)
  for cue in cues { @sound(cue.sound, now + F64(cue.delay_ms) / 1000.0) }
}

// The old bus fades, and then its waves stop, since even silent ones take the browser's time.
pub fn Rig.fade_out(edit self) {
  now = @context.current_time
  @bus.gain.set_target_at_time(0, now, 0.03)
  for wave in @waves { wave.oscillator.stop(min(wave.end, now + fade_time)) }
  @waves.clear()
  @bus = new_bus(@context, @room)
}

// A fade or an echo would be paused too, and heard when the sound came back. So this leaves nothing
// of the old rig.
pub fn Rig.cut_off(edit self) {
  @limiter.disconnect()
  for wave in @waves { wave.oscillator.stop(min(wave.end, @context.current_time)) }
  self = Rig(@context)
}

// The original is an octave below the groove and off to the left, so the ear can tell them apart.
fn Rig.sound(edit self, sound: Sound, time: F64) {
  match sound {
    :flute(note) => @ring(breath, pitch(note, octave: 4), -0.5, time)
    :chime(note) => @ring(struck_bronze, pitch(note, octave: 5), 0.35, time)
    :sparkle(note) => @ring(struck_bronze, pitch(note, octave: 6), 0.0, time)
    :scratch => @ring(tick, 190.0, 0.35, time)
  }
}

// In hertz, where the A of octave 4 is 440.
fn pitch(note: Note, octave: Int = 4) -> F64 {
  440.0 * (F64(octave - 4) + F64(note.semitones - Note.a.semitones) / 12.0).exp2()
}

fn Rig.ring(edit self, partials: [Partial], hertz: F64, pan: F64, time: F64) {
  panner = StereoPannerNode(@context, pan: pan)
  panner.connect(@bus)
  for partial in partials {
    volume = GainNode(@context, gain: 0)
    volume.gain.set_value_at_time(0, time)
    volume.gain.linear_ramp_to_value_at_time(partial.level, time + partial.attack)
    volume.gain.exponential_ramp_to_value_at_time(0.0005, time + partial.decay)
    oscillator = OscillatorNode(@context, frequency: hertz * partial.ratio)
    oscillator.connect(volume).connect(panner)
    oscillator.start(time)
    oscillator.stop(time + partial.decay)
    @waves.push(Wave { oscillator, end: time + partial.decay })
  }
}

expect pitch(:c, octave: 5).is_near(523.25, 0.01)
expect Note.all.map(note => pitch(note).round()) == [262.0, 294.0, 330.0, 349.0, 392.0, 440.0]
