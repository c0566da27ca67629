// Whether the groove has had its verdict, and whether the disc shows as won.
import ./game
import ./groove { Groove }
import ./remarks
import ./saves
import ./spin { Spin }

// The groove of the last spin that ran to its end, whichever lap it started from.
var last_spun: Groove? = none

// This is checked here, since the check of all the saved wins may not be done yet.
pub live saved_win = saves.record_of(game.puzzle.id).real_win(game.puzzle)

pub live can_restore_win = @saved_win is some(win) and win != game.groove

pub live is_won =
  @saved_win == game.groove or (@last_spun == game.groove and game.puzzle.is_won_by(game.groove))

pub live is_judged = @last_spun == game.groove or @is_won

// By ear, the page shows the tune's rhythm, but keeps its notes to itself until the disc is won.
pub live is_tune_hidden = saves.progress.is_by_ear and not @is_won

// The verdict is on the groove that was spun, whatever is on the turntable by now. Only a spin from
// the rim has played all of it.
pub fn judge(spin: Spin) {
  @last_spun = spin.groove
  remarks.show_verdict()
  if spin.first_beat == 0 { saves.save_event(spin.puzzle, :spun(spin.groove)) }
}

pub fn forget_last_spin() { @last_spun = none }
