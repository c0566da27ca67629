// What the player has done so far, which is all that's saved, and the rules on wins and stars.
import json { Json }
import ./catalog { DiscId }
import ./foundry
import ./groove { Groove }
import ./puzzle { Puzzle }

// `draft` is the groove as it was left, and `winning` is the latest one that won, if any has.
pub data Record { draft: List<Int> = [], winning: List<Int> = [], needed_hint: Bool = false }
Record is Json

pub fn Record.is_solved(self) -> Bool { not @winning.is_empty() }
pub fn Record.has_star(self) -> Bool { @is_solved() and not @needed_hint }

// Whether a saved groove wins. What's in storage may have been written by anything.
pub fn is_win(puzzle: Puzzle, rings: [Int]) -> Bool {
  claim result == any groove: Groove { groove.path == rings and puzzle.is_won_by(groove) }

  groove = Groove.along(puzzle.disc.layout, rings)
  groove.path == rings and puzzle.is_won_by(groove)
}

// The record's winning groove, if it really wins this disc.
pub fn Record.real_win(self, puzzle: Puzzle) -> Groove? {
  claim (result is not none) == is_win(puzzle, @winning)
  claim if result is some(groove) { groove.path == @winning and puzzle.is_won_by(groove) }

  if is_win(puzzle, @winning) { Groove.along(puzzle.disc.layout, @winning) } else { none }
}

pub type Event =
  | drew(Groove)
  | took_hint
  | spun(Groove)  // It was spun right to the end.

// The records are by their discs' keys.
pub type Progress {
  records: Map<Text, Record> = Map(),
  pub last_disc: Text = "",
  pub is_by_ear: Bool = false,
}

pub Progress is Json

pub fn Progress.new() -> Progress { Progress {} }

pub fn Progress.with_records(self, take records: Map<Text, Record>) -> Progress {
  Progress { ..self, records }
}

pub fn Progress.keys(self) -> List<Text> { @records.keys() }

pub fn Progress.record(self, key: Str) -> Record { @records.get(key) else Record {} }

// It gives a receipt for anything that's been earned.
pub fn Progress.apply(edit self, puzzle: Puzzle, event: Event) -> ignorable Receipt? {
  spec key = puzzle.id.key()
  spec before = (old self).record(key)
  spec was_won = is_win(puzzle, before.winning)

  // A win is recorded just when a winning groove has been spun, and a hint counts just when it
  // comes before the first win.
  claim @record(key) == match event {
    :drew(groove) => Record { ..before, draft: groove.path }
    :took_hint => Record { ..before, needed_hint: before.needed_hint or not was_won }
    :spun(groove) => if puzzle.is_won_by(groove) {
      Record { ..before, winning: groove.path }
    } else {
      before
    }
  }

  // Playing one disc does nothing to any other.
  claim every other: Text { other == key or @record(other) == (old self).record(other) }

  // A disc is solved by a winning spin, which earns the star unless a hint came first.
  claim if event is :spun(groove) and puzzle.is_won_by(groove) {
    @record(key).is_solved() and @record(key).has_star() == not before.needed_hint
  } else {
    @record(key).is_solved() == not before.winning.is_empty()
  }

  // Nothing that the player does later takes away a solved disc or its star.
  claim if before.is_solved() { @record(key).is_solved() }
  claim if was_won {
    is_win(puzzle, @record(key).winning) and @record(key).has_star() == before.has_star()
  }

  // Nor does anything win back a star that a hint has cost.
  claim if before.needed_hint or (event is :took_hint and not was_won) {
    @record(key).needed_hint and not @record(key).has_star()
  }

  // There's a receipt just when the win or the hint's cost has changed, and it has both.
  claim (result is none)
    == (@record(key).winning == before.winning and @record(key).needed_hint == before.needed_hint)
  claim if result is some(receipt) {
    receipt.key == key
      and receipt.is_for_win == (event is :spun(_))
      and receipt.winning == @record(key).winning
      and receipt.needed_hint == @record(key).needed_hint
  }

  edit record = @records.get_or_insert(puzzle.id.key(), Record {})
  was = copy record
  match event {
    :drew(groove) => record.draft = groove.path
    :took_hint => if not is_win(puzzle, record.winning) { record.needed_hint = true }
    :spun(groove) => if puzzle.is_won_by(groove) { record.winning = groove.path }
  }

  if record.winning == was.winning and record.needed_hint == was.needed_hint { return none }
  Receipt {
    key: puzzle.id.key(),
    is_for_win: event is :spun(_),
    winning: record.winning,
    needed_hint: record.needed_hint,
  }
}

// How a disc stood just after a win or a costly hint, from which a save that has missed that can be
// put right.
pub type Receipt { key: Text, is_for_win: Bool, winning: List<Int>, needed_hint: Bool }
  where if is_for_win { not winning.is_empty() } else { needed_hint }

pub Receipt is Json

// A later receipt of the same name takes an earlier one's place.
pub fn Receipt.name(self) -> Text { "{@key}/{if @is_for_win { "win" } else { "hint" }}" }

pub fn Progress.honor(edit self, receipt: Receipt) {
  spec before = (old self).record(receipt.key)

  // A win and its star come back, whatever the save holds. So does a hint's cost, unless there's a
  // win that the hint knew nothing of, which it can't have helped.
  claim @record(receipt.key)
    == if receipt.is_for_win or before.winning == receipt.winning {
      Record { ..before, winning: receipt.winning, needed_hint: receipt.needed_hint }
    } else {
      before
    }

  // No disc stops being solved, a hint never solves one, and nothing else changes.
  claim @record(receipt.key).is_solved() == (before.is_solved() or receipt.is_for_win)
  claim every other: Text {
    other == receipt.key or @record(other) == (old self).record(other)
  }

  claim @last_disc == old @last_disc and @is_by_ear == old @is_by_ear

  edit record = @records.get_or_insert(receipt.key, Record {})
  if receipt.is_for_win { record.winning = receipt.winning }
  if record.winning == receipt.winning { record.needed_hint = receipt.needed_hint }
}

// What a record says: that these rings win the disc that has this key.
pub data SavedWin { key: Text, rings: List<Int> }

// This has to cast the disc, which takes about as long as a frame.
pub fn SavedWin.is_real(self) -> Bool {
  id = DiscId.parse(@key) else return false
  is_win(foundry.cast(id), @rings)
}

pub fn Progress.saved_wins(self) -> List<SavedWin> {
  claim every key, record in @records {
    if record.is_solved() { result.has(SavedWin { key, rings: record.winning }) }
  }

  var wins = List<SavedWin>()
  for key, record in @records {
    if record.is_solved() { wins.push(SavedWin { key, rings: record.winning }) }
  }

  wins
}

// The progress as it would be if these wins had never been saved.
pub fn Progress.without(self, wins: [SavedWin]) -> Progress {
  claim result.last_disc == @last_disc and result.is_by_ear == @is_by_ear
  claim every key: Text {
    record = @record(key)
    result.record(key)
      == if wins.has(SavedWin { key, rings: record.winning }) {
        Record { ..record, winning: [] }
      } else {
        record
      }
  }

  var rest = copy self
  for win in wins {
    if edit rest.records.get(win.key) is some(record) and record.winning == win.rings {
      record.winning = []
    }
  }

  rest
}
