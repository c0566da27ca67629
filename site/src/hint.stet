// Hints, which start from the player's own groove and not from the foundry's answer.
import ./groove { Groove }
import ./puzzle { Puzzle }
import ./solver

pub type Hint =
  | take_ring(Int)    // The next beat can go on this ring.
  | went_wrong(Size)  // This is the first beat after which there's no way to win.
  | spin              // The groove already wins.

pub fn hint_for(puzzle: Puzzle, groove: Groove) -> Hint {
  claim match result {
    :take_ring(ring) => groove.can_cut(ring) and leads_to_a_win(puzzle, groove.path + [ring])
    :went_wrong(beat) => beat < groove.beats()
      and leads_to_a_win(puzzle, groove.path[..beat])
      and not leads_to_a_win(puzzle, groove.path[..beat + 1])
    :spin => puzzle.is_won_by(groove)
  }

  // A hint is free for a groove that already wins, so it mustn't give anything else away.
  claim if puzzle.is_won_by(groove) { result == :spin }
  claim terminates

  for beat in 0..groove.beats() {
    if not can_win(puzzle, groove.first_beats(beat + 1)) { return :went_wrong(beat) }
  }

  if puzzle.is_won_by(groove) { return :spin }

  // During the tune it's best to save room, and after it to make straight for the hub.
  var rings = groove.open_rings()
  if groove.beats() >= puzzle.tune.beats.size { rings.reverse() }
  for ring in rings {
    var longer = copy groove
    if longer.cut(ring) and can_win(puzzle, longer) { return :take_ring(ring) }
  }

  panic("a groove that can win has no next beat")
}

// Whether some groove that wins begins with these rings.
spec fn leads_to_a_win(puzzle: Puzzle, rings: [Int]) -> Bool {
  any groove: Groove { puzzle.is_won_by(groove) and groove.path.starts_with(rings) }
}

fn can_win(puzzle: Puzzle, start: Groove) -> Bool {
  claim result == leads_to_a_win(puzzle, start.path)

  solver.finish(puzzle.disc, puzzle.tune, start) is not none
}
