test "any disc can be cast, and its studs lie on its rings and keep to its scale" (id: DiscId) {
  puzzle = cast(id)
  sites = id.grade.layout().sites()
  expect puzzle.disc.studs.all((site, note) => sites.has(site) and id.grade.scale().has(note))
}

test "the first discs of each grade have about as many snags as it asks for" {
  grade = each(Grade.all)
  for number in 1..=30 {
    snags = count_snags(cast(DiscId { grade, number }))
    expect snags >= 1 and (snags - grade.snags).abs() <= 2
  }
}
