import ./groove { Layout }

const layout = Layout { spokes: 12, rings: 6 }

// These gestures are on a disc that's 1000 px wide.
const pixel = 1.0

// The path once a press has been let go, and its refusal if there is one.
fn released(press: Press, groove: Groove) -> (List<Int>, Refusal?) {
  match press.release(groove) {
    :placed(changed) | :went_back(changed) => (changed.path, none)
    :refused(refusal) => (groove.path, refusal)
    :allowed | :ignored => (groove.path, none)
  }
}

// The path after a drag through these beats and rings, in one move from each to the next.
fn dragged(path: [Int], spots: [(F64, F64)], bend: Bend? = none) -> List<Int> {
  var groove = Groove.along(layout, path)
  var press = Press(Spot { beat: spots[0].0, ring: spots[0].1 }, pixel, bend: bend)
  for (beat, ring) in spots[1..] { press.move_to(Spot { beat, ring }, edit groove) }
  (rings, refusal) = released(press, groove)
  expect press.is_drag and refusal is none
  rings
}

fn tapped(path: [Int], spoke: Int, ring: Int) -> (List<Int>, Refusal?) {
  released(Press(Spot.at(spoke, ring), pixel), Groove.along(layout, path))
}

const one_lap: List<Int> = [0, 1, 2, 2, 1, 1, 1, 1, 1, 1, 1, 1]

test "a drag cuts each beat on the ring where it crosses that spoke" {
  expect dragged([], [(11.0, -1.0), (0.1, 0.9), (1.1, 2.2), (2.1, 0.1)]) == [1, 2, 0]
}

test "a quick drag cuts the beats that it skipped over" {
  expect dragged([0], [(0.0, 0.0), (4.2, 4.2)]) == [0, 1, 2, 3, 4]
}

test "a drag that ends just short of a spoke still cuts it, but one that has barely set out doesn't" {
  expect dragged([0], [(0.0, 0.0), (0.8, 2.0)]) == [0, 2]
  expect dragged([0], [(0.0, 0.0), (0.3, 2.0)]) == [0]
}

test "a drag is held back by the cutter's reach, and by the lap before" {
  expect dragged([0], [(0.0, 0.0), (1.0, 5.0)]) == [0, 2]
  expect dragged(one_lap, [(11.0, 1.0), (2.0, -1.0)]) == one_lap + [1, 2, 3]
}

test "dragging backward takes beats off, as far as the rim" {
  expect dragged([0, 1, 2, 2], [(3.0, 2.0), (1.1, 1.0)]) == [0, 1]
  expect dragged([0, 1], [(1.0, 1.0), (9.0, 0.0)]) == []
}

test "a drag that starts earlier on the groove carries on from there" {
  expect dragged(one_lap, [(2.0, 2.0), (3.0, 4.0)]) == [0, 1, 2, 4]
}

test "a drag far from the cutter cuts nothing, and says why" {
  var groove = Groove.along(layout, [0, 1]), press = Press(Spot.at(5, 3), pixel)
  for spoke in [6, 8] { press.move_to(Spot.at(spoke, 3), edit groove) }
  expect released(press, groove) == ([0, 1], :missed_cutter)
}

test "a drag into the hub finishes the groove, if it's in reach" {
  expect dragged([1, 3, 4], [(2.0, 4.0), (2.0, 5.0), (2.0, 7.0), (9.0, 7.5)]) == [1, 3, 4, 6]
  expect dragged([1, 3], [(1.0, 3.0), (1.0, 7.0), (4.0, 7.5), (7.0, 3.0)]) == [1, 3]
}

test "a tap cuts the next beat, moves the last one, or goes back along the groove" {
  expect tapped([0, 1], 2, 3) == ([0, 1, 3], none)
  expect tapped([0, 1], 1, 2) == ([0, 2], none)
  expect tapped(one_lap, 3, 2) == ([0, 1, 2, 2], none)
  expect tapped([1, 3, 4], 8, 7) == ([1, 3, 4, 6], none)
}

test "a tap that can't cut says why, and changes nothing" {
  expect tapped([0, 1], 2, 4) == ([0, 1], :too_far)
  expect tapped([0, 1], 1, 3) == ([0, 1], :too_far)
  expect tapped(one_lap, 0, 0) == (one_lap, :would_cross)
  expect tapped([0, 1], 5, 1) == ([0, 1], :wrong_spoke)
  expect tapped([0, 1], 2, 6) == ([0, 1], :hub_too_far)
}

test "a tap with a slight wobble is still a tap" {
  var groove = Groove(layout), press = Press(Spot.at(0, 1), pixel)
  press.move_to(Spot { beat: 0.02, ring: 1.1 }, edit groove)
  expect not press.is_drag and released(press, groove) == ([1], none)
}

// The path after a drag through these beats and rings, while `beat` is the picked one.
fn bent_by_drag(path: [Int], beat: Int, spots: [(F64, F64)]) -> List<Int> {
  bend = Bend.near(Groove.along(layout, path), beat) else panic("there's no beat to pick")
  dragged(path, spots, bend: bend)
}

test "a drag that bends goes by the pointer's ring, even off the spoke or past the spindle" {
  expect bent_by_drag([0, 0, 0], 1, [(1.0, 0.0), (2.2, 3.0)]) == [1, 3, 1]
  expect bent_by_drag([1, 3, 3], 1, [(1.0, 3.0), (1.0, -4.0)]) == [1, 0, 2]
  expect bent_by_drag([0, 0, 0], 1, [(1.0, 0.0), (7.0, 7.5), (7.0, 1.0)]) == [1, 3, 1]
}

test "a drag that bends never cuts or goes back, and moves nothing unless it's from the groove" {
  expect bent_by_drag([0, 0, 0], 2, [(2.0, 0.0), (3.0, 0.0), (4.0, 0.0)]) == [0, 0, 0]
  expect bent_by_drag([0, 0, 0], 2, [(2.0, 0.0), (1.0, 0.0), (0.0, 0.0)]) == [0, 0, 0]
  expect bent_by_drag([0, 0, 0], 2, [(2.0, 2.0), (2.0, 3.0)]) == [0, 0, 0]
  expect bent_by_drag([1, 3, 5, 6], 2, [(3.0, 6.0), (2.0, 4.0)]) == [1, 3, 5, 6]
}

test "a drag that bends holds still on the far half of the disc" {
  for (beat, rings) in [(3.9, [1, 3, 1]), (4.1, [0, 1, 0]), (9.9, [0, 1, 0]), (10.1, [1, 3, 1])] {
    expect bent_by_drag([0, 0, 0], 1, [(1.0, 0.0), (1.0, 1.0), (beat, 3.0)]) == rings
  }
}

test "while bending, a tap on the hub's edge is refused, but only at the picked beat's spoke" {
  start = Groove.along(layout, [1, 3, 5])
  bend = Bend.near(start, 2) else panic("there's no beat to pick")
  for (beat, ring, is_refused) in [(2.0, 6.0, true), (3.0, 6.0, false), (2.0, 7.0, false)] {
    expect Press(Spot { beat, ring }, pixel, bend: bend).release(start)
      == if is_refused { :refused(:no_room) } else { :ignored }
  }
}
