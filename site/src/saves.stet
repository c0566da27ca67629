// The player's progress, kept in the browser.
import storage
import worker
import ./catalog { DiscId }
import ./progress { Event, Progress, Record, SavedWin }
import ./puzzle { Puzzle }

live slot = storage.slot("spiral-groove", Progress())

// The saved wins that have been checked on this visit, and those of them that don't win. A false
// one is ignored but not erased, so that a release with a mistake in it can't destroy real ones.
var checked_wins = Set<SavedWin>()
var false_wins: List<SavedWin> = []

live unchecked_wins = @slot.value.saved_wins().filter(win => not @checked_wins.has(win))

pub live saved: Progress = @slot.value.without(@false_wins)

// Casting every solved disc could hold up the page for seconds, so several go to a worker.
task check_wins {
  restart on @unchecked_wins

  wins = @unchecked_wins
  from_worker = if wins.size > 1 { await worker.run(() => false_among(wins)) } else { none }
  @false_wins.append(from_worker else false_among(wins))
  for win in wins { @checked_wins.add(win) }
}

fn false_among(wins: [SavedWin]) -> List<SavedWin> { wins.filter(win => not win.is_real()) }

pub fn record_of(id: DiscId) -> Record { @saved.record(id.key()) }

pub fn note(puzzle: Puzzle, event: Event) { @slot.change(it => it.note(puzzle, event)) }

pub fn remember_disc(id: DiscId) { @slot.change(it => it.last_disc = id.key()) }

pub fn set_by_ear(is_by_ear: Bool) { @slot.change(it => it.is_by_ear = is_by_ear) }
