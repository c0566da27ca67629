// Makes every sound out of sine waves, with Web Audio.
import browser
import random
import ./disc { Note }
import ./speaker { Cue, Sound, Speaker }

// One of the sine waves in a sound. `ratio` is its pitch over the note's, and the times are
// seconds.
data Partial { ratio: F64, level: F64, attack: F64, decay: F64 }

// A struck bar rings with overtones that aren't in tune with it, and that die away first.
const struck_bronze: List<Partial> = [
  Partial { ratio: 1.0, level: 0.26, attack: 0.003, decay: 2.2 },
  Partial { ratio: 2.003, level: 0.06, attack: 0.003, decay: 1.1 },
  Partial { ratio: 2.76, level: 0.04, attack: 0.002, decay: 0.4 },
  Partial { ratio: 5.4, level: 0.025, attack: 0.001, decay: 0.14 },
]

const breath: List<Partial> = [
  Partial { ratio: 1.0, level: 0.27, attack: 0.03, decay: 1.2 },
  Partial { ratio: 2.0, level: 0.1, attack: 0.04, decay: 0.9 },
  Partial { ratio: 3.0, level: 0.045, attack: 0.04, decay: 0.6 },
]

const tick: List<Partial> = [
  Partial { ratio: 1.0, level: 0.07, attack: 0.001, decay: 0.06 },
  Partial { ratio: 9.3, level: 0.02, attack: 0.001, decay: 0.03 },
]

// A sine wave that has been scheduled, and the time at which it stops.
data Wave { oscillator: OscillatorNode, end: F64 }

// Sounds go into `bus`, and from there through `room` and `limiter` to the loudspeakers.
data Rig {
  context: AudioContext,
  limiter: DynamicsCompressorNode,
  room: GainNode,
  bus: GainNode,
  waves: List<Wave> = [],
}

// By this many seconds after it's hushed, a sound has faded to nothing.
const fade_time = 0.25

// How long the browser is given to start the sound.
const wake_time = 2s

// A browser allows sound only after a click or a key press, so this is built for the first note.
var built_rig: Rig? = none

// Sound that has never run isn't paused unless the browser says so, since it may have none at all.
type Flow = never_ran | running | paused

var flow = Flow.never_ran
var break_count = 0

pub data Synthesizer {}

pub Synthesizer is Speaker {
  fn play(self, cues: [Cue]) { schedule(cues) }
  fn hush(self) { fade_out() }
  fn lag_ms(self) -> u32 { reported_lag_ms() }
  fn breaks(self) -> Int { count_breaks() }
  fn is_waking(self) -> Bool { is_coming_back() }
}

fn count_breaks() -> Int {
  note_flow()
  @break_count
}

fn is_coming_back() -> Bool {
  note_flow()
  @flow == :paused and wake.running
}

fn reported_lag_ms() -> u32 {
  context = @built_rig?.context else return 0
  if not context.supports("outputLatency") { return 0 }
  u32.of((1000.0 * context.output_latency).round().to_int() else 0) else 0
}

fn schedule(cues: [Cue]) {
  // A finger's first drag doesn't count until it's lifted. Its notes would pile up and sound at
  // once.
  if window.supports("UserActivation") and not window.navigator.user_activation.has_been_active {
    return
  }

  if @built_rig is none and window.supports("AudioContext") {
    @built_rig = build_rig(AudioContext())
  }

  note_flow()
  if @flow != :running and @built_rig?.context is some(context) { wake(context) }
  if edit @built_rig is some(rig) {
    now = rig.context.current_time + 0.01
    rig.waves.retain(wave => wave.end > now)
    for cue in cues { rig.sound(cue.sound, now + F64(cue.delay_ms) / 1000.0) }
  }
}

// The old bus fades, and then its waves stop, since even silent ones take the browser's time.
fn fade_out() {
  if edit @built_rig is some(rig) {
    now = rig.context.current_time
    rig.bus.gain.set_target_at_time(0, now, 0.03)
    for wave in rig.waves { wave.oscillator.stop(min(wave.end, now + fade_time)) }
    rig.waves.clear()
    rig.bus = new_bus(rig.context, rig.room)
  }
}

// A fade or an echo would be paused too, and heard when the sound came back. So this leaves nothing
// of the old rig.
fn drop_sound() {
  rig = @built_rig else return
  rig.limiter.disconnect()
  for wave in rig.waves {
    wave.oscillator.stop(min(wave.end, rig.context.current_time))
  }

  @built_rig = build_rig(rig.context)
}

fn break_off() {
  drop_sound()
  @break_count += 1
}

// A phone suspends the sound for a call, or while the page is out of sight. The browser's event for
// that comes a little later, so this is also called before anything that depends on the flow.
fn note_flow() {
  state = @built_rig?.context.state
  if state == :running {
    @flow = :running
  } else if @flow == :running or (@flow == :never_ran and state == :interrupted) {
    @flow = :paused
    break_off()
  }
}

// A hidden tab has no frames in which to notice a pause.
task watch_flow {
  run while @built_rig is not none

  context = @built_rig?.context else return
  loop {
    await context.next_statechange()
    note_flow()
  }
}

task watch_for_leaving {
  loop {
    await Window.wait_for(["pagehide"])
    break_off()
  }
}

// If the sound doesn't start, the notes that are waiting for it mustn't come out later.
action wake(context: AudioContext) {
  restart if running

  resume(context)
  await sleep(wake_time)
  note_flow()
  match @flow {
    :never_ran => drop_sound()
    :paused => break_off()
    :running => {}
  }
}

action resume(context: AudioContext) {
  overlap if running

  await context.resume() catch _ { return }
}

fn build_rig(context: AudioContext) -> Rig {
  limiter = DynamicsCompressorNode(context, threshold: -10, knee: 8, ratio: 8)
  limiter.connect(context.destination)
  room = GainNode(context, gain: 0.8)
  room.connect(limiter)
  room
    .connect(ConvolverNode(context, buffer: echoes(context)))
    .connect(GainNode(context, gain: 0.3))
    .connect(limiter)
  Rig { context, limiter, room, bus: new_bus(context, room) }
}

fn new_bus(context: AudioContext, room: GainNode) -> GainNode {
  bus = GainNode(context)
  bus.connect(room)
  bus
}

// A second of fading noise stands in for the echoes of a small hall.
fn echoes(context: AudioContext) -> AudioBuffer {
  length = context.sample_rate.to_int_clamped(1, 200_000)
  buffer = context.create_buffer(2, length, context.sample_rate)
  var rng = random.new(1)
  for channel in 0..2 {
    samples =
      List.filled_by(length, i => F32((rng.float() - 0.5) * (1.0 - F64(i) / F64(length)).powi(3)))
    buffer.copy_to_channel(samples, channel)
  }

  buffer
}

// The original is an octave below the groove and off to the left, so the ear can tell them apart.
fn Rig.sound(edit self, sound: Sound, time: F64) {
  match sound {
    :flute(note) => @ring(breath, pitch(note, octave: 4), -0.5, time)
    :chime(note) => @ring(struck_bronze, pitch(note, octave: 5), 0.35, time)
    :sparkle(note) => @ring(struck_bronze, pitch(note, octave: 6), 0.0, time)
    :scratch => @ring(tick, 190.0, 0.35, time)
  }
}

// In hertz, where the A of octave 4 is 440.
fn pitch(note: Note, octave: Int = 4) -> F64 {
  440.0 * (F64(octave - 4) + F64(note.semitones - Note.a.semitones) / 12.0).exp2()
}

fn Rig.ring(edit self, partials: [Partial], hertz: F64, pan: F64, time: F64) {
  panner = StereoPannerNode(@context, pan: pan)
  panner.connect(@bus)
  for partial in partials {
    volume = GainNode(@context, gain: 0)
    volume.gain.set_value_at_time(0, time)
    volume.gain.linear_ramp_to_value_at_time(partial.level, time + partial.attack)
    volume.gain.exponential_ramp_to_value_at_time(0.0005, time + partial.decay)
    oscillator = OscillatorNode(@context, frequency: hertz * partial.ratio)
    oscillator.connect(volume).connect(panner)
    oscillator.start(time)
    oscillator.stop(time + partial.decay)
    @waves.push(Wave { oscillator, end: time + partial.decay })
  }
}

expect pitch(:c, octave: 5).is_near(523.25, 0.01)
expect Note.all.map(note => pitch(note).round()) == [262.0, 294.0, 330.0, 349.0, 392.0, 440.0]
