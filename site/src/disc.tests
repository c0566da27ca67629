const small = Layout { spokes: 4, rings: 4 }

// The columns are spokes 0 to 3, and the rows are rings 0 to 3.
//
//     C . G .
//     C D . .
//     E . . .
//     . . A .
fn sample_disc() -> Disc {
  studs = [(0, 0, Note.c), (0, 1, :c), (0, 2, :e), (1, 1, :d), (2, 0, :g), (2, 3, :a)]
  Disc {
    layout: small,
    studs: Map.of(studs, ((spoke, ring, note)) => (Site { spoke, ring }, note)),
  }
}

fn wins(rings: [Int]) -> Bool {
  sample_disc().is_won_by(Groove.along(small, rings), Tune { beats: [:c, :d, none, none, :e] })
}

test "a stud sounds on the beat that its spoke and the lap give it" {
  played = sample_disc().play(Groove.along(small, [0, 1, 0, 1, 2, 2, 3]))
  expect played.beats == [:c, :d, :g, none, :e, none, :a]
}

test "every groove with the right notes and beats wins, however long it runs on in silence" {
  expect wins([0, 1, 1, 1, 2, 4])
  expect wins([1, 1, 2, 0, 2, 4])
  expect wins([0, 1, 1, 0, 2, 2, 2, 1, 3, 4])
}

test "a groove that stops short of the hub doesn't win" { expect not wins([0, 1, 1, 1, 2]) }
test "a missed note loses" { expect not wins([0, 0, 1, 1, 2, 4]) }
test "a wrong note loses" { expect not wins([0, 1, 1, 1, 1, 3, 4]) }
test "a note on a rest loses" { expect not wins([0, 1, 0, 1, 2, 4]) }
test "a note after the tune loses" { expect not wins([0, 1, 1, 1, 2, 3, 3, 4]) }
test "reaching the hub before the tune is over loses" { expect not wins([0, 1, 2, 4]) }

test "the right notes a beat late are all differences" {
  expect differences(Tune { beats: [:c, :d] }, Tune { beats: [none, :c, :d] }) == [0, 1, 2]
}
