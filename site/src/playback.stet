// Listening to the tune, and spinning the disc.
import ./cursor
import ./edits
import ./game
import ./geometry
import ./groove { rim }
import ./judging
import ./speaker { Cue, Speaker, cues_for }
import ./spin { Spin, run_up_beats }

pub type Show = listening | spinning

// How long the disc takes to come upright after a spin.
pub const coast_ms = 700

pub var show: Show? = none

// How long the show's sound has been heard for. It's negative until the first of it arrives.
var heard_ms = 0.0

// The beat that the show plays from. No earlier one is lit while the picture waits for the sound.
pub var first_beat = 0

// How many laps the disc has been turned by. At rest it's a whole number.
pub var turned = 0.0

pub live is_listening = @show == :listening
pub live is_spinning = @show == :spinning
pub live is_coasting = coast.running

// How far the show has got, in beats. A beat is heard as this reaches its number. Until a spin's
// sound arrives, it waits at the start of its run-up.
pub live position: F64 = if @is_spinning {
  F64(@first_beat - run_up_beats) + max(0.0, @heard_ms) / F64(@beat_ms)
} else {
  F64(@first_beat) + @heard_ms / F64(@beat_ms)
}

pub live sounding_beat: Int? = if @show is not none and @position >= F64(@first_beat) {
  @position.floor().to_int()
} else {
  none
}

// While the disc winds back, the needle comes in from the rim to the beat before the spin's first.
// From there it follows the groove.
pub live needle_ring: F64 = if @position >= F64(@first_beat - 1) {
  geometry.ring_between_beats(game.groove, @position)
} else {
  depth = F64(game.groove.ring_at(@first_beat - 1) - rim)
  F64(rim) + depth * wound_back(@position - F64(@first_beat))
}

live beat_ms = game.puzzle.id.grade.beat_ms

pub fn toggle_listening() {
  if @is_listening { stop() } else { listen(0, game.puzzle.tune.beats.size) }
}

pub fn listen_to_lap(lap: Int) {
  listen(lap * game.layout.spokes, (lap + 1) * game.layout.spokes)
}

fn listen(first: Int, end: Int) {
  stop()
  run_listen(first, end)
}

pub fn toggle_spinning() {
  was_spinning = @is_spinning
  stop()
  edits.let_go()
  if not was_spinning and game.groove.beats() > 0 {
    run_spin(Spin(game.puzzle, game.groove, cursor.picked_beat else 0, judging.saved_win))
  }
}

pub fn stop_spinning() {
  if @is_spinning { stop() }
}

pub fn stop() {
  if @show is none { return }
  run_listen.stop()
  run_spin.stop()
  Speaker.hush()
  end_show()
}

fn end_show() {
  if @is_spinning { coast() }
  @show = none
}

// The disc coasts on until it's upright.
action coast() {
  restart if running

  @turned = @turned.ceil()
  await sleep(Duration.from_ms(coast_ms))
}

// In beats from the spin's first. The disc is eased back by a beat, and from there it turns
// steadily.
fn turn_at(position: F64) -> F64 {
  if position >= -1.0 { position } else { -wound_back(position) }
}

// It goes from 0 to 1 in all but the last beat of the run-up.
fn wound_back(position: F64) -> F64 {
  geometry.smooth((position + F64(run_up_beats)) / F64(run_up_beats - 1))
}

// The next frame's time, or none if the sound has broken off since `breaks` was counted. It skips
// frames while the sound is coming back from a pause, so that the picture can't get ahead.
fn unbroken_frame(breaks: Int) -> F64? {
  claim if result is not none { last Speaker.check_for_breaks returned breaks }

  loop {
    time = await Window.next_frame()
    if Speaker.check_for_breaks() != breaks { return none }
    if not Speaker.is_waking() { return time }
  }
}

// The speaker's lag and its count of breaks as a show began, and the time of its first frame.
data Timing { lag_ms: u32, breaks: Int, start: F64 }

// Plays a show's cues, and waits for its first frame. It's none if the sound breaks off first.
fn begin_show(show: Show, first_beat: Int, cues: [Cue]) -> Timing? {
  Speaker.play(cues)
  (lag_ms, breaks) = (Speaker.lag_ms(), Speaker.check_for_breaks())
  @show = show
  @first_beat = first_beat
  @heard_ms = -F64(lag_ms)
  Timing { lag_ms, breaks, start: try await unbroken_frame(breaks) }
}

// Moves the show on at the next frame, and gives that frame's time. It's none after a break, which
// has already silenced the show.
//
// The sound has all been scheduled, and goes on in a hidden tab, which gets no frames. So the
// picture goes by the time since the start, less the lag, and catches up.
fn advance(timing: Timing) -> F64? {
  now = try await unbroken_frame(timing.breaks)
  @heard_ms = now - timing.start - F64(timing.lag_ms)
  now
}

action run_listen(first: Int, end: Int) {
  restart if running

  cues = cues_for(game.puzzle.tune, note => :flute(note), first, end, @beat_ms, 0)
  timing = await begin_show(:listening, first, cues) else return end_show()
  while @position < F64(end) {
    if await advance(timing) is none { break }
  }

  end_show()
}

action run_spin(spin: Spin) {
  restart if running

  var is_flourish_due = spin.puzzle.is_won_by(spin.groove)
  @turned = 0.0
  timing = await begin_show(:spinning, spin.first_beat, spin.cues()) else return end_show()
  loop {
    now = await advance(timing) else return end_show()
    beats_turned = turn_at(min(@position, F64(spin.end_beat())) - F64(spin.first_beat))
    @turned = beats_turned / F64(spin.groove.layout.spokes)

    // The flourish is sound, which lags by itself, so it doesn't wait for the verdict.
    if is_flourish_due and spin.is_over(timing.start, now, 0) {
      celebrate()
      is_flourish_due = false
    }

    if spin.is_over(timing.start, now, timing.lag_ms) { break }
  }

  end_show()
  judging.judge(spin)
}

fn celebrate() {
  scale = game.puzzle.id.grade.scale()
  Speaker.play(List.filled_by(scale.size, i => Cue {
    sound: :sparkle(scale[i]),
    delay_ms: 150 + 70 * i,
  }))
}

// A spin is of one groove, so it can't go on once that has changed.
task stop_stale_spin {
  restart on game.groove

  stop_spinning()
}

task stop_for_new_disc {
  restart on game.puzzle.id

  stop()
}
