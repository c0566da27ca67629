// The player's progress, kept in the browser.
import storage
import worker
import widgets/toasts
import ./catalog { DiscId }
import ./progress { Event, Progress, Record, SavedWin }
import ./puzzle { Puzzle }

const slot_key = "spiral-groove"

live slot = storage.slot(slot_key, Progress())

// The slot reads all of a save or none of it, so a damaged one is read from its text.
live slot_text = storage.slot(slot_key, "", from_text: as_written)

fn as_written(text: Str) -> Text? { text }

// The damaged text that was last mended. It's still in storage if that couldn't be saved, but then
// the slot has all that's been played since.
var mended_text: Text? = none

live needs_mending =
  @slot.is_unreadable and not (@slot.has_failed and @slot_text.value == @mended_text)

live readable = if @needs_mending { Progress.salvage(@slot_text.value) } else { @slot.value }

// The saved wins that have been checked on this visit, and those of them that don't win. A false
// one is ignored but not erased, so that a release with a mistake in it can't destroy real ones.
var checked_wins = Set<SavedWin>()
var false_wins: List<SavedWin> = []

live unchecked_wins = @readable.saved_wins().filter(win => not @checked_wins.has(win))

pub live saved: Progress = @readable.without(@false_wins)

// Casting every solved disc could hold up the page for seconds, so several go to a worker.
task check_wins {
  restart on @unchecked_wins

  wins = @unchecked_wins
  from_worker = if wins.size > 1 { await worker.run(() => false_among(wins)) } else { none }
  @false_wins.append(from_worker else false_among(wins))
  for win in wins { @checked_wins.add(win) }
}

fn false_among(wins: [SavedWin]) -> List<SavedWin> { wins.filter(win => not win.is_real()) }

pub fn record_of(id: DiscId) -> Record { @saved.record(id.key()) }

pub fn note(puzzle: Puzzle, event: Event) { change(it => it.note(puzzle, event)) }

pub fn remember_disc(id: DiscId) { change(it => it.last_disc = id.key()) }

pub fn set_by_ear(is_by_ear: Bool) { change(it => it.is_by_ear = is_by_ear) }

// Before the slot saves over damaged text, it copies that to "spiral-groove.unread".
fn change(make_change: pure fn(edit Progress)) {
  // A tab that was frozen may not have heard of the damage.
  @slot.read_again()
  @slot_text.read_again()
  if @needs_mending {
    @mended_text = @slot_text.value
    @slot.set(Progress.salvage(@slot_text.value))
  }

  @slot.change(make_change)
}

task tell_of_damage {
  run while @needs_mending or @mended_text is not none

  toasts.show("Some saved progress couldn’t be read.", kind: :warning, duration: 0s)
}
