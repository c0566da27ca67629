// Checks each saved win against its disc, since anything may have written the save.
import worker
import ./progress { SavedWin }
import ./receipts

// The saved wins that have been checked on this visit, and those of them that don't win.
var checked_wins = Set<SavedWin>()
pub var false_wins: List<SavedWin> = []

live unchecked_wins = receipts.progress.saved_wins().filter(win => not @checked_wins.has(win))

// Casting every solved disc could hold up the page for seconds, so several go to a worker.
task check_wins {
  restart on @unchecked_wins

  wins = @unchecked_wins
  from_worker = if wins.size > 1 { await worker.run(() => false_among(wins)) } else { none }
  @false_wins.append(from_worker else false_among(wins))
  for win in wins { @checked_wins.add(win) }
}

fn false_among(wins: [SavedWin]) -> List<SavedWin> { wins.filter(win => not win.is_real()) }
