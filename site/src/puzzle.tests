import ./foundry
import ./groove { Site }

const first = foundry.cast(DiscId { grade: :lullaby, number: 1 })

fn is_fair(disc: Disc = first.disc, answer: Groove = first.answer, id: DiscId = first.id) -> Bool {
  Puzzle.if_fair(id, disc, first.tune, answer) is not none
}

expect is_fair()

test "a disc is refused if its answer doesn't win" {
  expect not is_fair(answer: first.answer.first_beats(22))
}

test "a disc is refused unless its decoys outnumber its tune's notes" {
  var disc = copy first.disc
  decoys = disc.studs.keys().filter(site => first.answer.beat_at(site) is none)
  for site in decoys[first.tune.note_count() + 1..] { _ = disc.studs.swap_remove(site) }
  expect is_fair(disc: disc)
  _ = disc.studs.swap_remove(decoys[0])
  expect not is_fair(disc: disc)
}

test "a disc is refused if it isn't its grade's shape, or has a stud off its rings" {
  expect not is_fair(id: DiscId { grade: :waltz, number: 1 })
  var disc = copy first.disc
  disc.studs[each(Site { spoke: 12, ring: 0 }, Site { spoke: 0, ring: 6 })] = :c
  expect not is_fair(disc: disc)
}
