// The sentences that tell the player how the groove is getting on.
import ./disc { Note, Tune, differences }
import ./groove { Groove, Layout }
import ./hint { Hint }
import ./puzzle { Puzzle }

pub fn beat_name(layout: Layout, beat: Int) -> Text {
  "lap {beat / layout.spokes + 1}, beat {beat % layout.spokes + 1}"
}

pub fn sound_name(sound: Note?) -> Text { sound?.letter else "a rest" }

// What to do next, or what has already gone wrong.
pub fn guidance(puzzle: Puzzle, groove: Groove) -> Text {
  played = puzzle.disc.play(groove)
  if groove.beats() == 0 {
    "Listen to the tune. Then drag the diamond clockwise, through the studs that play it."
  } else if differences(played, puzzle.tune).first() is some(beat) and beat < groove.beats() {
    mistake(groove.layout, played, puzzle.tune, beat)
  } else if groove.is_finished() {
    "The groove has reached the hub. Spin the disc to hear it."
  } else if groove.beats() >= puzzle.tune.beats.size {
    "The tune is over. Run in to the hub without touching another stud."
  } else if puzzle.tune.note_on(groove.beats()) is some(note) {
    "Next is {note.letter}, on {beat_name(groove.layout, groove.beats())}."
  } else {
    "Next is a rest, on {beat_name(groove.layout, groove.beats())}. Slip between the studs."
  }
}

// What a spin has shown.
pub fn verdict(puzzle: Puzzle, groove: Groove) -> Text {
  played = puzzle.disc.play(groove)
  wrong =
    differences(played, puzzle.tune).filter(beat => groove.is_finished() or beat < groove.beats())
  if wrong.first() is some(beat) {
    "{wrong.size.with_noun("beat is", "beats are")} off. {mistake(groove.layout, played, puzzle.tune, beat)}"
  } else if groove.is_finished() {
    "It rings true! Every note is on its beat."
  } else {
    "So far it plays the tune. Carry on to the hub."
  }
}

pub fn hint_text(puzzle: Puzzle, groove: Groove, hint: Hint) -> Text {
  match hint {
    :take_ring(ring) =>
      "You can still win from here. Go to {place_name(puzzle, groove.beats(), ring)}."
    :went_wrong(beat) => "There’s no way to win once {beat_name(groove.layout, beat)} goes to "
      + "{place_name(puzzle, beat, groove.path[beat])}."
    :spin => "There’s nothing left to cut. Spin the disc."
  }
}

// Rings are numbered from 1 at the rim.
pub fn place_name(puzzle: Puzzle, beat: Int, ring: Int) -> Text {
  if ring == puzzle.disc.layout.hub() { return "the hub" }
  "the {puzzle.disc.note_at(beat, ring)?.letter else "gap"} on ring {ring + 1}"
}

fn mistake(layout: Layout, played: Tune, tune: Tune, beat: Int) -> Text {
  "On {beat_name(layout, beat)}, your groove has {sound_name(played.note_on(beat))} "
    + "where the tune has {sound_name(tune.note_on(beat))}."
}
