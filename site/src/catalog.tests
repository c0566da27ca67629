test "a disc's key names it again" (id: DiscId) { expect DiscId.parse(id.key()) == id }

test "a key that names no disc is refused" {
  expect DiscId.parse(each("", "waltz", "waltz-", "waltz-0", "waltz--1", "polka-1", "reel-1x"))
    is none
}

expect DiscId { grade: :waltz, number: 3 }.label() == "Waltz No. 3"

test "no title comes twice among the first 35 discs of each grade" {
  titles =
    Grade.all.flat_map(grade => List.filled_by(35, i => DiscId { grade, number: i + 1 }.title()))
  expect Set.of(titles).size == 140
}
