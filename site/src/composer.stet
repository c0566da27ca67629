// Makes up short tunes. To be easy to remember, a tune moves mostly by step, echoes an earlier bar
// in every other one, and walks down to its keynote at the end.
import random { Rng }
import ./catalog { Grade }
import ./disc { Tune }

// A bar holds a step of the scale for each beat, counted from the keynote, or none for a rest.
type Bar = List<Int?>

// In a rhythm, x is a note and a dot is a rest.
const rhythms_in_four: List<Text> = ["xxx.", "x.xx", "xx.x", "xxx.", "x.x."]
const rhythms_in_six: List<Text> = ["x.xx.x", "x.xx..", "xxxx..", "x..xxx", "x.xxx."]
const endings_in_four: List<Text> = ["xxx", "x.x"]
const endings_in_six: List<Text> = ["x.xx", "xxxx"]

// How many steps a tune moves from one note to the next. The likelier moves are listed more often.
const strides: List<Int> = [0, 1, 1, 1, 1, 1, 2]

// Where a melody has got to on a scale whose highest step is `top`, and whether it's rising.
data Melody { step: Int, top: Int, direction: Int = 1 }

// Each tune is the most varied of this many.
const drafts = 5

pub fn compose(grade: Grade, edit rng: Rng) -> Tune {
  tunes = List.filled_by(drafts, _ => draft(grade, edit rng))
  tunes.min_by(tune => sameness(tune, grade)) else panic("nothing was composed")
}

// The chance that two of a tune's notes, picked at random, are the same, in thousandths.
fn sameness(tune: Tune, grade: Grade) -> Int {
  pairs = grade.scale().sum(note => tune.beats.count(sound => sound == note).pow(2))
  1000 * pairs / tune.note_count().pow(2)
}

fn draft(grade: Grade, edit rng: Rng) -> Tune {
  scale = grade.scale()
  top = scale.size - 1
  (rhythms, endings) = if grade.bar == 4 {
    (rhythms_in_four, endings_in_four)
  } else {
    (rhythms_in_six, endings_in_six)
  }

  var melody = Melody { step: 2 * rng.below(2), top }
  opening = melody.wander(pick(rhythms, edit rng), edit rng)
  var steps = copy opening, latest = copy opening
  for bar in 1..grade.laps * grade.spokes / grade.bar - 1 {
    if bar % 2 == 0 {
      latest = melody.wander(pick(rhythms, edit rng), edit rng)
      steps.extend(latest)
    } else {
      steps.append(echo(if bar % 4 == 1 { opening } else { latest }, rng.below(2), top))
    }
  }

  steps.append(walk_home(pick(endings, edit rng)))
  Tune { beats: steps.map(beat => beat.map(step => scale[step])) }
}

fn pick<T: Copy>(choices: [T], edit rng: Rng) -> T { choices[rng.below(choices.size)] }

// A melody tends to keep going the way that it was, and turns back at the ends of the scale.
fn Melody.move_on(edit self, edit rng: Rng) {
  stride = pick(strides, edit rng)
  if rng.chance(0.2) { @direction = -@direction }
  if not (0 <= @step + @direction * stride <= @top) { @direction = -@direction }
  @step += @direction * stride
}

fn Melody.wander(edit self, rhythm: Str, edit rng: Rng) -> Bar {
  var bar = Bar()
  for mark in rhythm.bytes {
    bar.push(if mark == 'x' { @step } else { none })
    if mark == 'x' { @move_on(edit rng) }
  }

  bar
}

// The same bar again, `lift` steps higher if the scale has room for that.
fn echo(bar: Bar, lift: Int, top: Int) -> Bar {
  has_room = bar.all(beat => (beat else 0) + lift <= top)
  bar.map(beat => beat.map(step => if has_room { step + lift } else { step }))
}

fn walk_home(rhythm: Str) -> Bar {
  List.filled_by(rhythm.size, beat => {
    if rhythm[beat] == 'x' { rhythm.bytes[beat + 1..].count(mark => mark == 'x') } else { none }
  })
}
