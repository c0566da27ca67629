// The sentences that tell the player how the groove is getting on.
import ./disc { Note }
import ./groove { Groove, Layout }
import ./hint { Hint }
import ./puzzle { Puzzle }

pub fn beat_name(layout: Layout, beat: Int) -> Text {
  "lap {beat / layout.spokes + 1}, beat {beat % layout.spokes + 1}"
}

pub fn sound_name(sound: Note?, is_hidden: Bool = false) -> Text {
  note = sound else return "a rest"
  if is_hidden { "a note" } else { note.letter }
}

// What to do next, or what has already gone wrong. By ear, it takes a spin to find that out.
pub fn guidance(puzzle: Puzzle, groove: Groove, is_hidden: Bool) -> Text {
  next = puzzle.tune.note_on(groove.beats())
  where_next = beat_name(groove.layout, groove.beats())
  if groove.beats() == 0 {
    "Listen to the tune. Then drag the diamond clockwise, through the studs that play it."
  } else if not is_hidden and puzzle.wrong_beats(groove).first() is some(beat) {
    mistake(puzzle, groove, beat, is_hidden)
  } else if groove.is_finished() {
    "The groove has reached the hub. Spin the disc to hear it."
  } else if not is_hidden and is_cornered(puzzle, groove) {
    "The tune needs {sound_name(next)} on {where_next}, and the cutter can’t reach one. Go back, and try another way."
  } else if groove.beats() >= puzzle.tune.beats.size {
    "The tune is over. Run in to the hub without touching another stud."
  } else if next is none {
    "Next is a rest, on {where_next}. Slip between the studs."
  } else {
    "Next is {sound_name(next, is_hidden: is_hidden)}, on {where_next}."
  }
}

// The hub is silent, but it's no place for a rest, since the notes after that would be lost.
fn is_cornered(puzzle: Puzzle, groove: Groove) -> Bool {
  beat = groove.beats()
  groove.open_rings()
    .filter(ring => ring < groove.layout.hub() or beat >= puzzle.tune.beats.size)
    .all(ring => puzzle.disc.note_at(beat, ring) != puzzle.tune.note_on(beat))
}

pub fn spin_text(layout: Layout, first_beat: Int) -> Text {
  from = if first_beat > 0 { "From lap {first_beat / layout.spokes + 1}. " } else { "" }
  "{from}Your groove is the chimes, and the original is the flute beside them."
}

// What a spin has shown.
pub fn verdict(puzzle: Puzzle, groove: Groove, is_hidden: Bool) -> Text {
  wrong = puzzle.wrong_beats(groove)
  if puzzle.is_won_by(groove) {
    "It rings true! Every note is on its beat."
  } else if wrong.first() is some(beat) {
    "{wrong.size.with_noun("beat is", "beats are")} off. {mistake(puzzle, groove, beat, is_hidden)}"
  } else {
    "So far it plays the tune. Carry on to the hub."
  }
}

pub fn bend_text(puzzle: Puzzle, groove: Groove, beat: Size, gave_way: Size) -> Text {
  others = if gave_way > 0 {
    " {gave_way.with_noun("other beat", "other beats")} gave way."
  } else {
    ""
  }

  "Bending {beat_name(groove.layout, beat)}, at {place_name(puzzle, beat, groove.path[beat])}.{others}"
}

pub fn hint_text(puzzle: Puzzle, groove: Groove, hint: Hint) -> Text {
  match hint {
    :take_ring(ring) =>
      "You can still win from here. Go to {place_name(puzzle, groove.beats(), ring)}."
    :went_wrong(beat) => "There’s no way to win once {beat_name(groove.layout, beat)} goes to "
      + "{place_name(puzzle, beat, groove.path[beat])}."
    :spin => "There’s nothing left to cut. Spin the disc."
  }
}

// Rings are numbered from 1 at the rim.
pub fn place_name(puzzle: Puzzle, beat: Int, ring: Int) -> Text {
  if ring == puzzle.disc.layout.hub() { return "the hub" }
  "the {puzzle.disc.note_at(beat, ring)?.letter else "gap"} on ring {ring + 1}"
}

fn mistake(puzzle: Puzzle, groove: Groove, beat: Int, is_hidden: Bool) -> Text {
  (played, wanted) = (puzzle.disc.play(groove).note_on(beat), puzzle.tune.note_on(beat))
  instead = if is_hidden and played is not none and wanted is not none {
    "another note"
  } else {
    sound_name(wanted, is_hidden: is_hidden)
  }

  "On {beat_name(groove.layout, beat)}, your groove has {sound_name(played)} where the tune has {instead}."
}
