import random
import ./catalog { DiscId }
import ./foundry

test "the hub doesn't pass for a gap while the tune has notes to come" {
  puzzle = foundry.cast(DiscId { grade: :lullaby, number: 19 })
  groove = Groove.along(puzzle.disc.layout, [0, 0, 0, 0, 2, 4, 2, 1, 1, 0, 0, 1, 3, 1, 3, 2, 4])
  expect guidance(puzzle, groove, false)
    == "The tune needs a rest on lap 2, beat 6, and the cutter can’t reach one. Go back, and try another way."
}

test "the advice says to go back just when every next beat would be marked as a mistake" (
  id: DiscId,
) {
  puzzle = foundry.cast(id)
  var rng = random.new(id.number)
  for _ in 0..20 {
    var groove = Groove(puzzle.disc.layout)
    while not groove.is_finished() {
      faultless = groove.open_rings()
        .map(ring => Groove.along(groove.layout, groove.path + [ring]))
        .filter(longer => puzzle.wrong_beats(longer).is_empty())
      expect guidance(puzzle, groove, false).contains("Go back") == faultless.is_empty()
      groove = rng.choice(faultless) else break
    }
  }
}
