const small = Layout { spokes: 4, rings: 5 }

test "a groove sets out from the rim, on one of the first two rings" {
  groove = Groove(small)
  expect (groove.outermost(), groove.innermost()) == (0, 1)
  expect not groove.can_cut(-1) and not groove.can_cut(2)
}

test "the cutter moves at most two rings a beat, in or out" {
  groove = Groove.along(Layout { spokes: 8, rings: 8 }, [1, 3])
  expect (groove.outermost(), groove.innermost()) == (1, 5)
}

test "a lap can neither join nor cross the one before" {
  var groove = Groove.along(small, [1, 2, 0, 0])
  expect not groove.cut(0) and not groove.cut(1)
  expect groove.cut(2)
  expect not groove.cut(2)
  expect groove.path == [1, 2, 0, 0, 2]
}

test "nothing is cut after the hub, until the groove is rewound" {
  var groove = Groove.along(small, [1, 3, 5, 4])
  expect groove.path == [1, 3, 5] and groove.is_finished()
  groove.rewind(2)
  expect not groove.is_finished() and groove.cut(4)
}

expect Groove.along(small, [0, 1, 4, 1]).path == [0, 1]

test "wherever it's steered, a groove comes to the hub" (layout: Layout, aims: List<i8>) {
  var groove = Groove(layout)
  for beat in 0..=layout.spokes * layout.rings {
    groove.cut(groove.nearest_open(aims.get(beat) else 0))
  }

  expect groove.is_finished()
}
