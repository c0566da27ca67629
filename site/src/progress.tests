import ./foundry
import ./solver

pub fn reel(number: Int) -> Puzzle { foundry.cast(DiscId { grade: :reel, number }) }

pub fn win(edit progress: Progress, puzzle: Puzzle) {
  groove = solver.finish(puzzle.disc, puzzle.tune, Groove(puzzle.disc.layout))
    else panic("it can't be won")
  progress.apply(puzzle, :spun(groove))
}

test "a hint costs the star only if it comes before the first win" {
  var progress = Progress {}
  progress.apply(reel(1), :took_hint)
  win(edit progress, reel(1))
  win(edit progress, reel(2))
  for event in [Event.took_hint, :drew(Groove(reel(2).disc.layout))] {
    progress.apply(reel(2), event)
  }

  expect progress.record("reel-1").is_solved() and not progress.record("reel-1").has_star()
  expect progress.record("reel-2").has_star()
  expect not progress.record("reel-3").is_solved() and not progress.record("reel-3").has_star()
}

test "a saved win that doesn't win can't make a hint free" {
  var progress = Progress {}
  progress.records["reel-1"] = Record { winning: [0, 2] }
  progress.apply(reel(1), :took_hint)
  win(edit progress, reel(1))
  expect progress.record("reel-1").is_solved() and not progress.record("reel-1").has_star()
}
