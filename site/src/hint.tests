import ./catalog { DiscId }
import ./foundry

test "following the hints wins any disc, from any start" (id: DiscId, aims: List<u8>) {
  puzzle = foundry.cast(id)
  var groove = Groove(puzzle.disc.layout)
  for aim in aims { groove.cut(groove.nearest_open(Int(aim) % 10)) }
  if hint_for(puzzle, groove) is :went_wrong(beat) { groove.rewind(beat) }
  while hint_for(puzzle, groove) is :take_ring(ring) { expect groove.cut(ring) }
  expect hint_for(puzzle, groove) == :spin and puzzle.is_won_by(groove)
}
