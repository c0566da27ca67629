// One spin of a disc: what it plays, from which lap, and when it's over.
import ./groove { Groove, Site }
import ./puzzle { Puzzle }
import ./speaker { Cue, cues_for }

// Before a spin's first beat, the disc winds back and the needle runs in from the rim.
pub const run_up_beats = 3

pub type Spin {
  pub readonly puzzle: Puzzle,
  pub readonly groove: Groove,
  pub readonly first_beat: Size,
}
  // It starts as a lap does, and always has some of the groove to play.
  claim @first_beat % @groove.layout.spokes == 0 and @first_beat < @groove.path.size

// A spin from the start of the lap that has `beat` in it, or from the rim if it would be a new win.
pub fn Spin.new(take puzzle: Puzzle, take groove: Groove, beat: Size, saved_win: Groove?) -> Spin {
  require beat < groove.beats()
  claim identical(result.puzzle, puzzle) and result.groove == groove
  claim if puzzle.is_won_by(groove) and saved_win != groove {
    result.first_beat == 0
  } else {
    result.first_beat <= beat < result.first_beat + groove.layout.spokes
  }

  is_new_win = puzzle.is_won_by(groove) and saved_win != groove
  Spin {
    first_beat: if is_new_win { 0 } else { beat - beat % groove.layout.spokes },
    puzzle,
    groove,
  }
}

pub fn Spin.beat_ms(self) -> Int { @puzzle.id.grade.beat_ms }

// It plays up to this beat. A groove that's unfinished is only compared with as much of the tune as
// it has reached.
pub fn Spin.end_beat(self) -> Int {
  max(@groove.beats(), if @groove.is_finished() { @puzzle.tune.beats.size } else { 0 })
}

// What's due on a beat, by the studs and the tune themselves. A finished groove reaches all of the
// tune.
spec fn Spin.is_due(self, beat: Int, cue: Cue) -> Bool {
  cue.delay_ms == (3 + beat - @first_beat) * @puzzle.id.grade.beat_ms and match cue.sound {
    :chime(note) => beat < @groove.path.size
      and @puzzle.disc.studs.get(Site {
        spoke: beat % @puzzle.disc.layout.spokes,
        ring: @groove.path[beat],
      }) == note
    :flute(note) => beat < @puzzle.tune.beats.size
      and @puzzle.tune.beats[beat] == note
      and (beat < @groove.path.size or @groove.is_finished())
    else => false
  }
}

pub fn Spin.cues(self) -> List<Cue> {
  // From its first beat on, it sounds all that's due and nothing else, and nothing twice.
  claim every beat: Size {
    every cue: Cue {
      if beat >= @first_beat and @is_due(beat, cue) { result.has(cue) }
    }
  }

  claim every cue in result {
    any beat in @first_beat..@end_beat() { @is_due(beat, cue) }
  }

  claim every later in 0..result.size {
    every earlier in 0..later { result[earlier] != result[later] }
  }

  // The run-up is silent.
  claim every cue in result { cue.delay_ms >= 3 * @puzzle.id.grade.beat_ms }

  played = @puzzle.disc.play(@groove)
  delay_ms = run_up_beats * @beat_ms()
  cues_for(played, note => :chime(note), @first_beat, @end_beat(), @beat_ms(), delay_ms)
    + cues_for(@puzzle.tune, note => :flute(note), @first_beat, @end_beat(), @beat_ms(), delay_ms)
}

// The times are those of the spin's first frame and its latest, in milliseconds. It's heard
// `lag_ms` after it's played.
pub fn Spin.is_over(self, start: F64, now: F64, lag_ms: u32) -> Bool {
  spec elapsed_ms = (now - start).to_int_clamped() - lag_ms - run_up_beats * @beat_ms()

  // It's over just when every beat of the groove from its first has had its time, and so has every
  // such beat of the tune if the groove is finished.
  claim result
    == (elapsed_ms >= (@groove.path.size - @first_beat) * @beat_ms()
      and (not @groove.is_finished()
        or elapsed_ms >= (@puzzle.tune.beats.size - @first_beat) * @beat_ms()))

  (now - start).to_int_clamped() >= (run_up_beats + @end_beat() - @first_beat) * @beat_ms() + lag_ms
}

// No verdict comes before the last note has been heard.
pub proof fn every_cue_comes_before_the_end(spin: Spin, start: F64, now: F64, lag_ms: u32) {
  require spin.is_over(start, now, lag_ms)
  claim every cue in spin.cues() { cue.delay_ms + lag_ms < (now - start).to_int_clamped() }
}
