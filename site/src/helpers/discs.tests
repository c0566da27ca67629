// The discs that the tests play, and grooves for them.
//
// In all of the helpers, rings, spokes and beats count from 0, as they do in the code. Those that
// count as the page does have `from_1` in their names.
import math { tau }

// The spokes and rings of a disc. Unless a step is given one, it's a lullaby's.
pub data Dial { spokes: Int = 12, rings: Int = 6 }

// These are worked out here from the picture's measurements. The rim has a radius of 428 and the
// hub of 92, and the rings are evenly spaced between them.
pub fn Dial.gap(self) -> F64 { (428.0 - 92.0) / F64(@rings + 1) }
pub fn Dial.radius(self, ring: Int) -> F64 { 428.0 - @gap() * F64(ring + 1) }

pub fn place(beat: F64, ring: Int, dial: Dial = Dial {}) -> (F64, F64) {
  angle = beat / F64(dial.spokes) * tau
  (dial.radius(ring) * angle.sin(), -dial.radius(ring) * angle.cos())
}

// `rows` has a row of studs for each ring, with a column for each spoke.
pub data PinnedDisc { key: Text, title: Text, tune: Text, rows: List<Text> }

pub fn PinnedDisc.dial(self) -> Dial { Dial { spokes: @rows[0].size, rings: @rows.size } }

const pinned_text: [u8] = embed "pinned_discs.txt"

// The first and the last disc of each grade, as they were first published.
pub fn pinned_discs() -> List<PinnedDisc> {
  pinned_text.utf8_lossy().trim().split_text("\n\n").list().map(block => {
    lines = block.lines().map(line => Text(line))
    PinnedDisc { key: lines[0], title: lines[1], tune: lines[2], rows: lines[3..] }
  })
}

// Most tests play the first lullaby. Here are its studs, with a column for each spoke and a row for
// each ring, and then its tune.
//
//     E C D G . . . D E . G E
//     . . . . E . E . . . . .
//     C . G . . E . C . G E G
//     . G . E C . G . D G . .
//     E . D . . E G E D . . .
//     . . . G D . . E . C D C
pub const tune = "ECDG––ECDG––E–DG–EGEDC"

// The rings of a groove that wins it.
pub const answer: List<Int> = [0, 0, 0, 0, 0, 0, 1, 2, 3, 3, 3, 4, 4, 5, 4, 5, 4, 4, 4, 4, 4, 5, 6]

// This wins it too, through another gap on the sixth beat.
pub const second_answer: List<Int> = answer[..5] + [1] + answer[6..]

// This is wrong only on lap 1, beat 3.
pub const one_wrong_beat: List<Int> =
  rings_from_1("1 1 3 1 1 1 2 3 4 4 4 5 / 5 6 5 6 5 5 5 5 5 6 hub")

pub const one_wrong_verdict =
  "1 beat is off. On lap 1, beat 3, your groove has G where the tune has D."

// The third lullaby's tune is over before this groove's last lap.
pub const third_lullaby_answer: List<Int> =
  rings_from_1("1 3 3 3 5 4 4 4 4 2 2 4 / 4 4 4 6 6 5 5 5 5 5 5 5 / 6 6 6 hub")

// Reads a groove as the page counts it, with rings from 1, as in "1 1 2 / 3 5 hub" on a lullaby.
pub fn rings_from_1(text: Str) -> List<Int> {
  text
    .replace("/", "")
    .replace("hub", "7")
    .words()
    .list()
    .map(word => (word.to_int() else panic("not a ring")) - 1)
}

// A groove of so many beats that keeps to ring 1 for a lap, then to ring 2, and so on.
pub fn ring_by_ring(beats: Size) -> List<Int> { List.filled_by(beats, beat => beat / 12) }

// The first disc of a grade, how long its beats are, and a groove that wins it.
pub data Sample { key: Text, beat_ms: Int, rings: List<Int> }

pub const samples: List<Sample> = [
  Sample { key: "lullaby-1", beat_ms: 320, rings: answer },
  Sample {
    key: "reel-1",
    beat_ms: 240,
    rings: [
      0, 1, 1, 2, 2, 2, 2, 2, 2, 1, 2, 3, 4, 3, 4, 4, 5, 4, 4, 4, 6, 5, 4, 3, 3, 5, 6, 6, 6, 6, 6,
      7,
    ],
  },
  Sample {
    key: "waltz-1",
    beat_ms: 280,
    rings: [
      0, 0, 0, 0, 0, 0, 0, 0, 1, 2, 3, 4, 3, 4, 4, 5, 5, 5, 5, 5, 5, 6, 6, 5, 7, 6, 6, 7, 7, 7, 7,
      7, 7, 7, 8,
    ],
  },
  Sample {
    key: "carillon-1",
    beat_ms: 250,
    rings: [
      0, 1, 0, 1, 0, 1, 2, 1, 1, 0, 1, 2, 3, 4, 4, 3, 3, 2, 3, 4, 3, 3, 4, 4, 5, 5, 6, 6, 6, 6, 6,
      7, 7, 7, 8, 8, 8, 7, 7, 8, 8, 8, 8, 8, 8, 8, 9,
    ],
  },
]

pub fn Sample.pinned(self) -> PinnedDisc {
  pinned_discs().first_where(disc => disc.key == @key) else panic("it isn't pinned")
}
