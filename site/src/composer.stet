// Makes up short tunes. To be easy to remember, a tune moves mostly by step, echoes an earlier bar
// in every other one, and walks down to its keynote at the end.
import random { Rng }
import ./catalog { Grade }
import ./disc { Tune }

// A bar holds a step of the scale for each beat, counted from the keynote, or none for a rest.
type Bar = List<Int?>

// In a rhythm, x is a note and a dot is a rest.
const rhythms_in_four: List<Text> = ["xxx.", "x.xx", "xx.x", "xxx.", "x.x."]
const rhythms_in_six: List<Text> = ["x.xx.x", "x.xx..", "xxxx..", "x..xxx", "x.xxx."]
const endings_in_four: List<Text> = ["xxx", "x.x"]
const endings_in_six: List<Text> = ["x.xx", "xxxx"]

// How far a tune moves from one note to the next. The likelier moves are listed more often.
const moves: List<Int> = [-2, -1, -1, -1, -1, 0, 1, 1, 1, 1, 2, 2]

pub fn compose(grade: Grade, edit rng: Rng) -> Tune {
  scale = grade.scale()
  top = scale.size - 1
  (rhythms, endings) = if grade.bar == 4 {
    (rhythms_in_four, endings_in_four)
  } else {
    (rhythms_in_six, endings_in_six)
  }

  opening = wander(pick(rhythms, edit rng), 2 * rng.below(2), top, edit rng)
  var steps = copy opening, latest = copy opening
  for bar in 1..grade.laps * grade.spokes / grade.bar - 1 {
    if bar % 2 == 0 {
      first = move_on(steps.filter_map(step => step).last() else 0, top, edit rng)
      latest = wander(pick(rhythms, edit rng), first, top, edit rng)
      steps.extend(latest)
    } else {
      steps.append(echo(if bar % 4 == 1 { opening } else { latest }, rng.below(2), top))
    }
  }

  steps.append(walk_home(pick(endings, edit rng)))
  Tune { beats: steps.map(beat => beat.map(step => scale[step])) }
}

fn pick<T: Copy>(choices: [T], edit rng: Rng) -> T { choices[rng.below(choices.size)] }

// A move that would leave the scale goes the other way.
fn move_on(step: Int, top: Int, edit rng: Rng) -> Int {
  move = pick(moves, edit rng)
  if 0 <= step + move <= top { step + move } else { step - move }
}

fn wander(rhythm: Str, first: Int, top: Int, edit rng: Rng) -> Bar {
  var bar = Bar(), step = first
  for mark in rhythm.bytes {
    bar.push(if mark == 'x' { step } else { none })
    if mark == 'x' { step = move_on(step, top, edit rng) }
  }

  bar
}

// The same bar again, `lift` steps higher if the scale has room for that.
fn echo(bar: Bar, lift: Int, top: Int) -> Bar {
  has_room = bar.all(beat => (beat else 0) + lift <= top)
  bar.map(beat => beat.map(step => if has_room { step + lift } else { step }))
}

fn walk_home(rhythm: Str) -> Bar {
  List.filled_by(rhythm.size, beat => {
    if rhythm[beat] == 'x' { rhythm.bytes[beat + 1..].count(mark => mark == 'x') } else { none }
  })
}
