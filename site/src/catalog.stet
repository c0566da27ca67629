// The four grades of disc, and the names of the discs in each. There's no end to them, and a disc's
// grade and number are all that it takes to cast it again.
import random { Rng }
import ./disc { Note }
import ./groove { Layout }

// `bar` is the beats in a bar of its tunes. `snags` is how often the foundry tries to make the
// outermost right note a dead end.
pub table Grade | title: Str | spokes: Int | rings: Int | laps: Int | bar: Int | snags: Int
    | beat_ms: Int {
  lullaby  | "Lullaby"  | 12 | 6 | 2 | 6 | 1 | 320
  reel     | "Reel"     | 16 | 7 | 2 | 4 | 3 | 240
  waltz    | "Waltz"    | 12 | 8 | 3 | 6 | 5 | 280
  carillon | "Carillon" | 12 | 9 | 4 | 6 | 7 | 250
}

pub fn Grade.layout(self) -> Layout { Layout { spokes: @spokes, rings: @rings } }

// The notes on its studs, upward from the keynote.
pub fn Grade.scale(self) -> List<Note> {
  match self {
    :lullaby => [:c, :d, :e, :g]
    :reel => [:d, :e, :f, :g, :a]
    :waltz => [:c, :d, :e, :g, :a]
    :carillon => [:c, :d, :e, :f, :g, :a]
  }
}

pub type DiscNumber = Int where it >= 1

pub data DiscId { grade: Grade, number: DiscNumber }

// The form that addresses and saved games use, such as "waltz-3".
pub fn DiscId.key(self) -> Text { "{@grade.name}-{@number}" }

pub fn DiscId.parse(key: Str) -> DiscId? {
  (grade, number) = key.cut('-')
  DiscId { grade: try Grade.from_name(grade), number: try DiscNumber.of(try (try number).to_int()) }
}

pub fn DiscId.label(self) -> Text { "{@grade.title} No. {@number}" }

// The same random numbers for everyone who has this disc.
pub fn DiscId.random(self) -> Rng { random.stream(@number, Int(@grade)) }

const subjects: List<Text> = [
  "Herons", "Lanterns", "Bells", "Swallows", "Embers", "Foxes", "Sails", "Moths", "Reeds", "Larks",
  "Pilgrims", "Poppies", "Otters",
]

const settings: List<Text> = [
  "at Dusk", "in the Rain", "on the Weir", "before Dawn", "under Snow", "by the Mill",
  "at Low Tide", "in the Orchard", "after the Fair", "over the Moor", "at Midsummer",
]

// The lists' sizes share no factor, so a grade has 143 titles before one comes round again.
pub fn DiscId.title(self) -> Text {
  turn = (@number - 1) % (subjects.size * settings.size) + 36 * Int(@grade)
  "{subjects[turn % subjects.size]} {settings[turn % settings.size]}"
}
