// One spin of a disc: what it plays, from which lap, and when it's over.
import ./groove { Groove }
import ./puzzle { Puzzle }
import ./speaker { Cue, cues_for }

// Before a spin's first beat, the disc winds back and the needle runs in from the rim.
pub const run_up_beats = 3

pub type Spin {
  pub readonly puzzle: Puzzle,
  pub readonly groove: Groove,
  pub readonly first_beat: Size,
}
  // It starts as a lap does, and always has some of the groove to play.
  claim @first_beat % @groove.layout.spokes == 0 and @first_beat < @groove.path.size

// A spin from the start of the lap that has `beat` in it.
pub fn Spin.new(take puzzle: Puzzle, take groove: Groove, beat: Size) -> Spin {
  require beat < groove.beats()

  Spin { first_beat: beat - beat % groove.layout.spokes, puzzle, groove }
}

pub fn Spin.beat_ms(self) -> Int { @puzzle.id.grade.beat_ms }

// It plays up to this beat. A groove that's unfinished is only compared with as much of the tune as
// it has reached.
pub fn Spin.end_beat(self) -> Int {
  max(@groove.beats(), if @groove.is_finished() { @puzzle.tune.beats.size } else { 0 })
}

pub fn Spin.cues(self) -> List<Cue> {
  played = @puzzle.disc.play(@groove)
  delay_ms = run_up_beats * @beat_ms()
  cues_for(played, note => :chime(note), @first_beat, @end_beat(), @beat_ms(), delay_ms)
    + cues_for(@puzzle.tune, note => :flute(note), @first_beat, @end_beat(), @beat_ms(), delay_ms)
}

// The times are those of the spin's first frame and its latest, in milliseconds. It's heard
// `lag_ms` after it's played.
pub fn Spin.is_over(self, start: F64, now: F64, lag_ms: u32) -> Bool {
  spec elapsed_ms = (now - start).to_int_clamped() - lag_ms - run_up_beats * @beat_ms()

  // It's over just when every beat of the groove from its first has had its time, and so has every
  // such beat of the tune if the groove is finished.
  claim result
    == (elapsed_ms >= (@groove.path.size - @first_beat) * @beat_ms()
      and (not @groove.is_finished()
        or elapsed_ms >= (@puzzle.tune.beats.size - @first_beat) * @beat_ms()))

  (now - start).to_int_clamped() >= (run_up_beats + @end_beat() - @first_beat) * @beat_ms() + lag_ms
}

// No verdict comes before the last note has been heard.
pub proof fn every_cue_comes_before_the_end(spin: Spin, start: F64, now: F64, lag_ms: u32) {
  require spin.is_over(start, now, lag_ms)
  claim every cue in spin.cues() { cue.delay_ms + lag_ms < (now - start).to_int_clamped() }
}
