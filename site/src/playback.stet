// Listening to the tune, and spinning the disc.
import ./game
import ./geometry
import ./speaker { Cue, Speaker, cues_for }

// Before a spin's first beat, the disc winds back and the needle runs in from the rim.
const run_up_beats = 3

pub type Show = listening | spinning

pub var show: Show? = none

// How far the show has got, in beats. A beat sounds as this reaches its number.
pub var position = 0.0

// How many laps the disc has been turned by. At rest it's a whole number.
pub var turned = 0.0

pub live is_listening = @show == :listening
pub live is_spinning = @show == :spinning

pub live sounding_beat: Int? = if @show is not none and @position >= 0.0 {
  @position.floor().to_int()
} else {
  none
}

live beat_ms = game.puzzle.id.grade.beat_ms

pub fn toggle_listening() {
  if @is_listening { stop() } else { listen(0, game.puzzle.tune.beats.size) }
}

pub fn listen_to_lap(lap: Int) {
  listen(lap * game.layout.spokes, (lap + 1) * game.layout.spokes)
}

fn listen(first: Int, end: Int) {
  stop()
  Speaker.play(cues_for(game.puzzle.tune, note => :flute(note), first, end, @beat_ms, 0))
  perform(:listening, first, end)
}

// A groove that's unfinished is only compared with as much of the tune as it has reached.
pub fn toggle_spinning() {
  was_spinning = @is_spinning
  stop()
  game.let_go()
  if was_spinning or game.groove.beats() == 0 { return }

  end = max(
    game.groove.beats(),
    if game.groove.is_finished() { game.puzzle.tune.beats.size } else { 0 },
  )
  delay_ms = run_up_beats * @beat_ms
  Speaker.play(
    cues_for(game.played, note => :chime(note), 0, end, @beat_ms, delay_ms)
      + cues_for(game.puzzle.tune, note => :flute(note), 0, end, @beat_ms, delay_ms)
  )
  perform(:spinning, -run_up_beats, end)
}

pub fn stop() {
  if @show is none { return }
  perform.stop()
  Speaker.hush()
  end_show()
}

// The disc coasts on until it's upright.
fn end_show() {
  @turned = @turned.ceil()
  @show = none
}

// In beats. The disc is eased back to where the groove leaves the rim, and from there it turns
// steadily.
fn turn_at(position: F64) -> F64 {
  if position >= -1.0 { return position }
  -geometry.smooth((position + F64(run_up_beats)) / F64(run_up_beats - 1))
}

// The sound has all been scheduled, and goes on in a hidden tab, which gets no frames. So the
// picture goes by the time since the start, and catches up.
action perform(kind: Show, first: Int, end: Int) {
  restart if running

  @show = kind
  @position = F64(first)
  if kind == :spinning { @turned = 0.0 }
  start = await Window.next_frame()
  while @position < F64(end) {
    now = await Window.next_frame()
    @position = F64(first) + (now - start) / F64(@beat_ms)
    if kind == :spinning {
      @turned = turn_at(min(@position, F64(end))) / F64(game.layout.spokes)
    }
  }

  end_show()
  if kind == :spinning {
    game.judge()
    if game.is_won { celebrate() }
  }
}

fn celebrate() {
  scale = game.puzzle.id.grade.scale()
  Speaker.play(List.filled_by(scale.size, i => Cue {
    sound: :sparkle(scale[i]),
    delay_ms: 150 + 70 * i,
  }))
}

// A spin is of one groove, so it can't go on once that has changed. It would also hide a hint.
task stop_stale_spin {
  restart on game.groove, game.shown_hint

  if @is_spinning { stop() }
}

task stop_for_new_disc {
  restart on game.puzzle.id

  stop()
}
