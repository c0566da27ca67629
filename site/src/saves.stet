// The player's progress, kept in the browser.
import json
import storage
import worker
import widgets/toasts
import ./catalog { DiscId }
import ./progress { Event, Progress, Receipt, Record, SavedWin }
import ./puzzle { Puzzle }
import ./salvage

const slot_key = "spiral-groove"

live slot = storage.slot(slot_key, Progress())

// The slot reads all of a save or none of it, so a damaged one is read from its text.
live slot_text = storage.slot(slot_key, "", from_text: as_written)

fn as_written(text: Str) -> Text? { text }

// The damaged text that was last mended. It's still in storage if that couldn't be saved, but then
// the slot has all that's been played since.
var mended_text: Text? = none

live needs_mending =
  @slot.is_unreadable and not (@slot.has_failed and @slot_text.value == @mended_text)

live in_slot = if @needs_mending { salvage.progress_in(@slot_text.value) } else { @slot.value }

// Storage has no lock, so another window may write the slot without having heard of a change. A
// win or a hint's cost therefore gets a receipt too, under a key that other play doesn't write.
const receipt_prefix = "spiral-groove.receipt/"

// By this long after a save, every window has heard of it.
const receipt_life = 1m

var receipts = read_receipts()
live receipt_watch = storage.watch(receipt_prefix, on.outside_change: @receipts = read_receipts())

fn read_receipts() -> List<Receipt> {
  Storage.keys(:local)
    .filter(key => key.starts_with(receipt_prefix))
    .filter_map(key => json.try_decode<Receipt>(try Storage.get(:local, key)))
}

fn honoring(take progress: Progress, receipts: [Receipt]) -> Progress {
  for receipt in receipts { progress.honor(receipt) }
  progress
}

live readable = honoring(@in_slot, @receipts)
live is_slot_behind = not @receipts.is_empty() and @readable != @in_slot

task settle_receipts {
  run while not @receipts.is_empty()
  restart on @receipts, @is_slot_behind

  if @is_slot_behind {
    // A window that's being played in will do this with its next save, and mustn't be saved over.
    await sleep(250ms)
    change(_ => {})
  } else {
    await sleep(receipt_life)
    retire_receipts()
  }
}

fn retire_receipts() {
  // A tab that was frozen may not have heard of a newer receipt, or of a save that lacks one.
  due = copy @receipts
  read_again()
  if @receipts != due or @is_slot_behind or @slot.has_failed { return }
  for receipt in due {
    _ = Storage.set(:local, receipt_prefix + receipt.name(), none)
  }

  @receipts = []
}

// The saved wins that have been checked on this visit, and those of them that don't win. A false
// one is ignored but not erased, so that a release with a mistake in it can't destroy real ones.
var checked_wins = Set<SavedWin>()
var false_wins: List<SavedWin> = []

live unchecked_wins = @readable.saved_wins().filter(win => not @checked_wins.has(win))

pub live saved: Progress = @readable.without(@false_wins)

// Casting every solved disc could hold up the page for seconds, so several go to a worker.
task check_wins {
  restart on @unchecked_wins

  wins = @unchecked_wins
  from_worker = if wins.size > 1 { await worker.run(() => false_among(wins)) } else { none }
  @false_wins.append(from_worker else false_among(wins))
  for win in wins { @checked_wins.add(win) }
}

fn false_among(wins: [SavedWin]) -> List<SavedWin> { wins.filter(win => not win.is_real()) }

pub fn record_of(id: DiscId) -> Record { @saved.record(id.key()) }

pub fn save_event(puzzle: Puzzle, event: Event) {
  receipt = change(it => it.apply(puzzle, event)) else return
  key = receipt_prefix + receipt.name()

  // If there's no room for it, an older one mustn't be left to undo the change.
  if not Storage.set(:local, key, json.encode(receipt)) { _ = Storage.set(:local, key, none) }
  @receipts = read_receipts()
}

pub fn remember_disc(id: DiscId) { change(it => it.last_disc = id.key()) }

pub fn set_by_ear(is_by_ear: Bool) { change(it => it.is_by_ear = is_by_ear) }

// Every save includes what the receipts hold. Before the slot saves over damaged text, it copies
// that to "spiral-groove.unread".
fn change<R: Owned>(make_change: pure fn(edit Progress) -> R) -> R {
  // A tab that was frozen may not have heard of the damage, or of a receipt.
  read_again()
  if @needs_mending {
    @mended_text = @slot_text.value
    @slot.set(salvage.progress_in(@slot_text.value))
  }

  owed = @receipts
  @slot.change(it => {
    for receipt in owed { it.honor(receipt) }
    make_change(edit it)
  })
}

fn read_again() {
  @slot.read_again()
  @slot_text.read_again()
  @receipts = read_receipts()
}

task tell_of_damage {
  run while @needs_mending or @mended_text is not none

  toasts.show("Some saved progress couldn’t be read.", kind: :warning, duration: 0s)
}
