import ./progress { Record, reel, win }

test "a shelf gains a row when it's full, and keeps discs that were reached by a link" {
  begun = Map.of(["reel-900", "waltz-70", "reel-80"], key => (Text(key), Record { draft: [0] }))
  var played = Progress().with_records(begun)
  for number in 1..=5 { win(edit played, reel(number)) }
  expect shelf(played, :reel).map(id => id.number) == [1, 2, 3, 4, 5, 6, 80, 900]
  win(edit played, reel(6))
  expect shelf(played, :reel).size == 14 and first_unsolved(played, :reel).number == 7
}
