test "a hint costs the star only if it comes before the first win" {
  var progress = Progress {}
  for event in [Event.took_hint, :won([1])] { progress.note("reel-1", event) }
  for event in [Event.won([1]), :took_hint, :drew([])] { progress.note("reel-2", event) }
  expect progress.record("reel-1").is_solved() and not progress.record("reel-1").has_star()
  expect progress.record("reel-2").has_star()
  expect not progress.record("reel-3").is_solved() and not progress.record("reel-3").has_star()
}

test "a shelf gains a row when it's full, and keeps discs that were reached by a link" {
  var progress = Progress {}
  for key in ["reel-900", "waltz-70", "reel-80"] { progress.note(key, :drew([0])) }
  for number in 1..=5 { progress.note("reel-{number}", :won([1])) }
  expect progress.shelf(:reel).map(id => id.number) == [1, 2, 3, 4, 5, 6, 80, 900]
  progress.note("reel-6", :won([1]))
  expect progress.shelf(:reel).size == 14 and progress.first_unsolved(:reel).number == 7
}
