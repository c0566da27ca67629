import random

test "a tune starts on a note, keeps to its scale, and ends on its keynote in its last lap" (
  grade: Grade,
  seed: Int,
) {
  var rng = random.new(seed)
  tune = compose(grade, edit rng)
  expect tune.note_on(0) is not none
  expect tune.beats.filter_map(note => note).all(note => grade.scale().has(note))
  expect tune.note_on(tune.beats.size - 1) == grade.scale()[0]
  expect tune.beats.size.ceil_div(grade.spokes) == grade.laps
  expect tune.beats.size / 2 <= tune.note_count() < tune.beats.size
}

expect walk_home("x.xx") == [2, none, 1, 0]
expect echo([0, none, 2], 1, 3) == [1, none, 3]
expect echo([0, none, 3], 1, 3) == [0, none, 3]
