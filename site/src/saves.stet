// The player's progress, kept in the browser. The rest of the page reads and changes it only here.
//
// Beneath this, slot.stet mends a damaged save, receipts.stet puts back what another window has
// saved over, and win_check.stet finds the saved wins that don't win.
import ./catalog { DiscId }
import ./progress { Event, Progress, Record }
import ./puzzle { Puzzle }
import ./receipts
import ./win_check

// A false win is ignored but not erased, so that a release with a mistake in it can't destroy real
// ones.
pub live progress: Progress = receipts.progress.without(win_check.false_wins)

pub fn record_of(id: DiscId) -> Record { @progress.record(id.key()) }

pub fn save_event(puzzle: Puzzle, event: Event) {
  earned = receipts.honor_and_change(it => it.apply(puzzle, event))
  if earned is some(receipt) { receipts.keep(receipt) }
}

pub fn remember_disc(id: DiscId) { receipts.honor_and_change(it => it.last_disc = id.key()) }

pub fn set_by_ear(is_by_ear: Bool) { receipts.honor_and_change(it => it.is_by_ear = is_by_ear) }
