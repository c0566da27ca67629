import random
import ./disc { Note }
import ./groove { Site }

const small = Layout { spokes: 4, rings: 4 }

fn disc_with(studs: [(Int, Int, Note)]) -> Disc {
  Disc {
    layout: small,
    studs: Map.of(studs, ((spoke, ring, note)) => (Site { spoke, ring }, note)),
  }
}

test "the right note is a dead end if it takes the room that the next lap needs" {
  disc = disc_with([(1, 0, :c), (1, 1, :e), (1, 2, :c)])
  tune = Tune { beats: [none, :c, none, none, none, :e] }
  expect finish(disc, tune, Groove.along(small, [0, 0])) is not none
  expect finish(disc, tune, Groove.along(small, [0, 2])) is none
}

test "the right note is a dead end if the next one is out of its reach" {
  disc = disc_with([(1, 0, :c), (1, 1, :c), (2, 3, :e)])
  tune = Tune { beats: [none, :c, :e] }
  expect finish(disc, tune, Groove.along(small, [0, 0])) is none
  expect finish(disc, tune, Groove(small))?.ring_at(1) == 1
}

// This tries every groove, and knows nothing of how the solver works.
fn can_win_by_trying_all(disc: Disc, tune: Tune, groove: Groove) -> Bool {
  if groove.is_finished() { return disc.is_won_by(groove, tune) }
  for ring in 0..=disc.layout.rings {
    var longer = copy groove
    if longer.cut(ring)
        and disc.note_at(groove.beats(), ring) == tune.note_on(groove.beats())
        and can_win_by_trying_all(disc, tune, longer) {
      return true
    }
  }

  false
}

test "the solver agrees with trying every groove" {
  sounds: List<Note?> = [none, :c, :d]
  var winnable = 0
  for seed in 0..3000 {
    var rng = random.new(seed)
    var disc = disc_with([])
    for cell in 0..16 {
      if sounds[rng.below(3)] is some(note) {
        disc.studs[Site { spoke: cell % 4, ring: cell / 4 }] = note
      }
    }

    tune = Tune { beats: List.filled_by(rng.below(8), _ => sounds[rng.below(3)]) }
    start = Groove.along(small, List.filled_by(rng.below(3), _ => rng.below(3)))
    can_win = can_win_by_trying_all(disc, tune, start)
    expect (finish(disc, tune, start) is not none) == can_win
    if can_win { winnable += 1 }
  }

  expect 300 < winnable < 2700
}
