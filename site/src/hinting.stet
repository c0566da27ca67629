// Asking for a hint, which may cost the disc's star.
import ./edits
import ./game
import ./hint { hint_for }
import ./judging
import ./playback
import ./remarks
import ./saves

pub fn ask_for_hint() {
  if judging.is_won { return }
  edits.let_go()
  (asked, so_far) = (copy game.puzzle, copy game.groove)
  if not asked.is_won_by(so_far) { saves.save_event(asked, :took_hint) }
  remarks.show_hint(hint_for(asked, so_far))

  // A spin would hide the hint.
  playback.stop_spinning()
}
