// The disc that's on the turntable, and the groove that's being cut or bent in it.
import router
import extra/undo
import ./bend { Bend }
import ./catalog { DiscId }
import ./cursor
import ./foundry
import ./geometry { Spot }
import ./gestures { Outcome, Stroke }
import ./groove { Groove }
import ./hint { hint_for }
import ./remarks
import ./saves
import ./speaker { Cue, Speaker }
import ./spin { Spin }

// The pointer that's down, and the groove as it was before it came down.
data Press { pointer: Int, stroke: Stroke, before: Groove }

pub var puzzle = foundry.cast(wanted_disc())
pub var groove = saved_groove(wanted_disc())
pub var history = undo.History<Groove>.new()
pub var hints_asked = 0

var press: Press? = none

// The groove that was last spun right through.
var judged: Groove? = none

pub live layout = @puzzle.disc.layout
pub live played = @puzzle.disc.play(@groove)

pub live wrong_beats = @puzzle.wrong_beats(@groove)

// This is checked here, since the check of all the saved wins may not be done yet.
pub live saved_win = saves.record_of(@puzzle.id).real_win(@puzzle)

pub live can_restore_win = @saved_win is some(win) and win != @groove

pub live is_won = @saved_win == @groove or (@judged == @groove and @puzzle.is_won_by(@groove))

pub live is_judged = @judged == @groove or @is_won

// By ear, the page shows the tune's rhythm, but keeps its notes to itself until the disc is won.
pub live is_tune_hidden = saves.saved.is_by_ear and not @is_won

// Where a drag is pulling the cutter.
pub live pull: Spot? = if @press is some(held) and held.stroke.is_cutting(@groove) {
  held.stroke.last
} else {
  none
}

// From the groove's head to the cutter, which a drag may have taken part of the way to the next
// beat.
pub live trail: List<Spot> = match @pull {
  some(spot) => geometry.toward(@groove, gestures.lead(@groove, spot), spot.ring)
  none => [Spot.at(@groove.beats() - 1, @groove.head())]
}

// The address says which disc to play. Without one, it's the disc that was played last.
fn wanted_disc() -> DiscId {
  DiscId.parse(router.query("disc") else saves.saved.last_disc)
    else DiscId { grade: :lullaby, number: 1 }
}

fn saved_groove(id: DiscId) -> Groove { Groove.along(id.grade.layout(), saves.record_of(id).draft) }

task follow_address {
  restart on router.url

  id = wanted_disc()
  if id != @puzzle.id { put_on(id) }
  saves.remember_disc(id)
  if router.query("disc") != id.key() { router.replace("?disc={id.key()}") }
}

live draft = saved_groove(@puzzle.id)

// Another tab may be cutting this disc too, and the next change here mustn't save an old groove
// over its work. What it has done is a step to undo, so the groove that was here isn't lost either.
task follow_other_tabs {
  restart on @draft

  if @draft == @groove { return }
  stop_bending()
  @history.record(@groove)
  @groove = @draft
  remarks.forget()
}

fn put_on(id: DiscId) {
  @puzzle = foundry.cast(id)
  @groove = saved_groove(id)
  @history.clear()
  @press = none
  cursor.set_bending(none)
  @judged = none
  remarks.forget()
}

pub fn pointer_down(pointer: Int, spot: Spot, pixel: F64) {
  if @press is some(held) and held.pointer != pointer { return }
  let_go()
  if cursor.is_bending and gestures.beat_under(@groove, spot) is some(beat) { pick(beat) }
  @press = Press { pointer, stroke: Stroke(spot, pixel, bend: cursor.bending), before: @groove }
}

pub fn pointer_move(pointer: Int, spot: Spot) {
  if edit @press is some(held) {
    if held.pointer != pointer { return }
    var moved = copy @groove
    held.stroke.move_to(spot, edit moved)
    set_groove(moved)
  }

  is_ahead = gestures.is_in_grip(@groove, spot) and gestures.lead(@groove, spot) > 0.5
  cursor.aim_at(if is_ahead { spot.nearest_ring() } else { none })
}

pub fn pointer_up(pointer: Int) {
  held = @press else return
  if held.pointer != pointer { return }
  if held.stroke.is_drag { carry_out(held.stroke.release(@groove)) } else { end_tap(held.stroke) }
  let_go()
}

fn end_tap(tap: Stroke) {
  site = tap.last.nearest_site(@layout)
  is_on_stud = @puzzle.disc.studs.has(site)

  // On a disc that shows as won, a tap is only for listening.
  outcome = if @is_won { Outcome.ignored } else { tap.release(@groove, is_on_stud: is_on_stud) }

  // A beat that's placed is sounded as the groove changes.
  if is_on_stud and outcome is not :placed(_) { sound_site(site.spoke, site.ring) }
  carry_out(outcome)
}

fn carry_out(take outcome: Outcome) {
  match take outcome {
    :placed(groove) | :went_back(groove) => set_groove(groove)
    :refused(refusal) => remarks.refuse(refusal)
    :allowed => remarks.withdraw_refusal()

    // The player has tried nothing new, so the last refusal still stands.
    :ignored => {}
  }
}

pub fn pointer_cancel(pointer: Int) {
  if @press?.pointer == pointer { let_go() }
}

pub fn pointer_leave() { cursor.aim_at(none) }

// Ends the press, if there is one. What it has cut so far stays, as one step to undo.
pub fn let_go() {
  held = @press.take() else return
  if held.before != @groove { @history.record(held.before) }
}

// The verdict is on the groove that was spun, whatever is on the turntable by now. Only a spin from
// the rim has played all of it.
pub fn judge(spin: Spin) {
  @judged = spin.groove
  remarks.show_verdict()
  if spin.first_beat == 0 { saves.note(spin.puzzle, :spun(spin.groove)) }
}

pub fn toggle_bending() {
  if cursor.is_bending { stop_bending() } else { pick(@groove.beats() - 1) }
}

// Starts bending at the nearest beat to `beat` that can be picked. If that's picked already, those
// that have given way to it can still go back.
pub fn pick(beat: Int) {
  bend = Bend.near(@groove, beat) else return
  let_go()
  if cursor.picked_beat != bend.beat { cursor.set_bending(bend) }
  remarks.forget()
}

pub fn stop_bending() {
  let_go()
  cursor.set_bending(none)
  if remarks.refusal == :no_room { remarks.withdraw_refusal() }
}

pub fn ask_for_hint() {
  if @is_won { return }
  let_go()
  (asked, so_far) = (copy @puzzle, copy @groove)
  if not asked.is_won_by(so_far) { saves.note(asked, :took_hint) }
  remarks.show_hint(hint_for(asked, so_far))
  @hints_asked += 1
}

pub fn rewind(beats: Size) { change(groove => groove.rewind(beats)) }
pub fn step_back() { rewind(max(0, @groove.beats() - 1)) }
pub fn clear() { rewind(0) }

pub fn restore_win() {
  win = @saved_win else return
  stop_bending()
  change(groove => groove = win)
}

pub fn undo_change() {
  let_go()
  var earlier = copy @groove
  if @history.undo(edit earlier) { return_to(earlier) }
}

pub fn redo_change() {
  let_go()
  var later = copy @groove
  if @history.redo(edit later) { return_to(later) }
}

// If bending goes on after an Undo or a Redo, it starts afresh from that groove.
fn return_to(take groove: Groove) {
  if cursor.picked_beat is some(beat) { cursor.set_bending(Bend.near(groove, beat)) }
  set_groove(groove)
}

pub fn change(make_change: fn(edit Groove)) {
  let_go()
  var changed = copy @groove
  @history.change(edit changed, make_change)
  set_groove(changed)
}

// Every change that's made to the groove in this tab comes through here.
fn set_groove(take changed: Groove) {
  if changed == @groove { return }
  if changed.beats() != @groove.beats() { cursor.set_bending(none) }
  beat = cursor.picked_beat else changed.beats() - 1
  if changed.beats() >= @groove.beats() { sound_site(beat, changed.path[beat]) }
  @groove = changed
  saves.note(@puzzle, :drew(@groove))
  remarks.forget()
}

pub fn sound_site(beat: Int, ring: Int) {
  Speaker.play([
    Cue {
      sound: if @puzzle.disc.note_at(beat, ring) is some(note) { :chime(note) } else { :scratch },
    },
  ])
}
