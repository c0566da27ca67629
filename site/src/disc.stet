// The studs, the tune that a groove plays on them, and what it takes to win.
import ./groove { Groove, Layout, Site, later_laps_lie_inside }

// `semitones` is the note's height above C.
pub table Note | letter: Str | semitones: Int {
  c            | "C"         | 0
  d            | "D"         | 2
  e            | "E"         | 4
  f            | "F"         | 5
  g            | "G"         | 7
  a            | "A"         | 9
}

// What sounds on each beat, with none for a rest.
pub data Tune { beats: List<Note?> }

// A tune is silent before its first beat and after its last.
pub fn Tune.note_on(self, beat: Int) -> Note? {
  if 0 <= beat < @beats.size { @beats[beat] } else { none }
}

pub fn Tune.note_count(self) -> Size { @beats.count(note => note is not none) }

pub data Disc { layout: Layout, studs: Map<Site, Note> }

// What sounds if a groove is on `ring` at `beat`. The hub is always silent.
pub fn Disc.note_at(self, beat: Int, ring: Int) -> Note? {
  if ring < @layout.hub() { @studs.get(@layout.site(beat, ring)) } else { none }
}

// The groove's own tune.
pub fn Disc.play(self, groove: Groove) -> Tune {
  claim result.beats.size == groove.path.size
  claim every beat, ring in groove.path {
    site = Site { spoke: beat % @layout.spokes, ring }
    result.beats[beat] == if ring < @layout.rings { @studs.get(site) } else { none }
  }

  Tune { beats: List.filled_by(groove.beats(), beat => @note_at(beat, groove.path[beat])) }
}

// The beats, in order, on which one tune has a note that the other hasn't.
pub fn differences(one: Tune, other: Tune) -> List<Int> {
  claim every beat: Int {
    result.has(beat) == (one.note_on(beat) != other.note_on(beat))
  }

  var beats = List<Int>()
  for beat in 0..max(one.beats.size, other.beats.size) {
    if one.note_on(beat) != other.note_on(beat) { beats.push(beat) }
  }

  beats
}

// Any groove wins that reaches the hub with exactly the tune's notes on exactly its beats. It may
// circle in silence for as long as it likes after the last one.
pub fn Disc.is_won_by(self, groove: Groove, tune: Tune) -> Bool {
  claim result
    == (groove.layout == @layout
      and groove.is_finished()
      and every beat: Int { @play(groove).note_on(beat) == tune.note_on(beat) })

  groove.layout == @layout and groove.is_finished() and differences(@play(groove), tune).is_empty()
}

// A win can't leave out a note, play a wrong one or touch a stud after the tune. This goes by the
// studs and the tune alone, and not by the helpers that `is_won_by` shares with its claim.
pub proof fn a_win_is_note_for_note(disc: Disc, tune: Tune, groove: Groove, beat: Size) {
  require disc.is_won_by(groove, tune)

  spec wanted = if beat < tune.beats.size { tune.beats[beat] } else { none }
  claim groove.path.last() == disc.layout.rings
  claim if beat < groove.path.size - 1 {
    disc.studs.get(Site { spoke: beat % disc.layout.spokes, ring: groove.path[beat] }) == wanted
  } else {
    wanted is none
  }
}

// A groove is never at the same site on two beats, so no stud sounds twice.
pub proof fn each_stud_sounds_once(groove: Groove, first: Size, second: Size) {
  require first < second < groove.path.size
  claim groove.layout.site(first, groove.path[first])
    != groove.layout.site(second, groove.path[second])

  spokes = groove.layout.spokes
  if first % spokes == second % spokes {
    later_laps_lie_inside(groove, first, second / spokes - first / spokes)
  }
}
