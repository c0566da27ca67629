// Changing the groove, a step to undo at a time, and picking a beat of it to bend.
import extra/undo
import ./bend { Bend }
import ./cursor
import ./game
import ./groove { Groove }
import ./judging
import ./remarks

pub var history = undo.History<Groove>.new()

// While a pointer has hold of the groove, this is how it was before. All that the pointer does
// until it lets go is one step to undo.
var before_hold: Groove? = none

pub live is_held = @before_hold is not none

pub fn take_hold() {
  let_go()
  @before_hold = game.groove
}

// What the pointer has done so far stays. It does no more, even if it's still down.
pub fn let_go() {
  before = @before_hold.take() else return
  if before != game.groove { @history.record(before) }
}

pub fn change(make_change: fn(edit Groove)) {
  let_go()
  var changed = copy game.groove
  @history.change(edit changed, make_change)
  set_groove(changed)
}

// Every change that's made to the groove in this tab comes through here. It's no step to undo by
// itself, so use `change` unless the groove is held.
pub fn set_groove(take changed: Groove) {
  if changed == game.groove { return }
  if changed.beats() != game.groove.beats() { cursor.set_bending(none) }
  beat = cursor.picked_beat else changed.beats() - 1
  if changed.beats() >= game.groove.beats() { game.sound_site(beat, changed.path[beat]) }
  game.save_groove(changed)
  remarks.forget()
}

pub fn rewind(beats: Size) { change(groove => groove.rewind(beats)) }
pub fn step_back() { rewind(max(0, game.groove.beats() - 1)) }
pub fn clear() { rewind(0) }

pub fn restore_win() {
  win = judging.saved_win else return
  stop_bending()
  change(groove => groove = win)
}

pub fn undo_change() {
  let_go()
  var earlier = copy game.groove
  if @history.undo(edit earlier) { return_to(earlier) }
}

pub fn redo_change() {
  let_go()
  var later = copy game.groove
  if @history.redo(edit later) { return_to(later) }
}

// If bending goes on after an Undo or a Redo, it starts afresh from that groove.
fn return_to(take groove: Groove) {
  if cursor.picked_beat is some(beat) { cursor.set_bending(Bend.near(groove, beat)) }
  set_groove(groove)
}

pub fn toggle_bending() {
  if cursor.is_bending { stop_bending() } else { pick(game.groove.beats() - 1) }
}

// Starts bending at the nearest beat to `beat` that can be picked. If that's picked already, those
// that have given way to it can still go back.
pub fn pick(beat: Int) {
  bend = Bend.near(game.groove, beat) else return
  let_go()
  if cursor.picked_beat != bend.beat { cursor.set_bending(bend) }
  remarks.forget()
}

pub fn stop_bending() {
  let_go()
  cursor.set_bending(none)
  if remarks.refusal == :no_room { remarks.withdraw_refusal() }
}

// Nothing that was done on one disc carries over to the next.
pub fn start_afresh() {
  @history.clear()
  @before_hold = none
  cursor.set_bending(none)
  remarks.forget()
}

live draft = game.saved_groove(game.puzzle.id)

// Another tab may be cutting this disc too, and the next change here mustn't save an old groove
// over its work. What it has done is a step to undo, so the groove that was here isn't lost either.
task follow_other_tabs {
  restart on @draft

  if @draft == game.groove { return }
  stop_bending()
  @history.record(game.groove)
  game.load_groove()
  remarks.forget()
}
