import ./foundry
import ./solver

fn reel(number: Int) -> Puzzle { foundry.cast(DiscId { grade: :reel, number }) }

fn Progress.win(edit self, puzzle: Puzzle) {
  groove = solver.finish(puzzle.disc, puzzle.tune, Groove(puzzle.disc.layout))
    else panic("it can't be won")
  @note(puzzle, :spun(groove))
}

test "a hint costs the star only if it comes before the first win" {
  var progress = Progress {}
  progress.note(reel(1), :took_hint)
  progress.win(reel(1))
  progress.win(reel(2))
  for event in [Event.took_hint, :drew(Groove(reel(2).disc.layout))] {
    progress.note(reel(2), event)
  }

  expect progress.record("reel-1").is_solved() and not progress.record("reel-1").has_star()
  expect progress.record("reel-2").has_star()
  expect not progress.record("reel-3").is_solved() and not progress.record("reel-3").has_star()
}

test "a saved win that doesn't win can't make a hint free" {
  var progress = Progress {}
  progress.records["reel-1"] = Record { winning: [0, 2] }
  progress.note(reel(1), :took_hint)
  progress.win(reel(1))
  expect progress.record("reel-1").is_solved() and not progress.record("reel-1").has_star()
}

test "a shelf gains a row when it's full, and keeps discs that were reached by a link" {
  var progress = Progress {}
  for key in ["reel-900", "waltz-70", "reel-80"] { progress.records[key] = Record { draft: [0] } }
  for number in 1..=5 { progress.win(reel(number)) }
  expect progress.shelf(:reel).map(id => id.number) == [1, 2, 3, 4, 5, 6, 80, 900]
  progress.win(reel(6))
  expect progress.shelf(:reel).size == 14 and progress.first_unsolved(:reel).number == 7
}
