// A mouse or a finger on the disc. gestures.stet has what each drag or tap means.
import ./cursor
import ./edits
import ./game
import ./geometry { Spot }
import ./gestures { Outcome, Stroke }
import ./judging
import ./remarks

data Press { pointer: Int, stroke: Stroke }

var latest_press: Press? = none

// A key, a button or another tab can end a press while its pointer is still down.
live press = if edits.is_held { @latest_press } else { none }

// Where a drag is pulling the cutter.
pub live pull: Spot? = if @press is some(held) and held.stroke.is_cutting(game.groove) {
  held.stroke.last
} else {
  none
}

// From the groove's head to the cutter, which a drag may have taken part of the way to the next
// beat.
pub live trail: List<Spot> = match @pull {
  some(spot) => geometry.toward(game.groove, gestures.lead(game.groove, spot), spot.ring)
  none => [Spot.at(game.groove.beats() - 1, game.groove.head())]
}

pub fn down(id: Int, spot: Spot, pixel: F64) {
  if @press is some(held) and held.pointer != id { return }
  if cursor.is_bending and gestures.beat_under(game.groove, spot) is some(beat) { edits.pick(beat) }
  edits.take_hold()
  @latest_press = Press { pointer: id, stroke: Stroke(spot, pixel, bend: cursor.bending) }
}

pub fn move(id: Int, spot: Spot) {
  if edits.is_held and edit @latest_press is some(held) {
    if held.pointer != id { return }
    var moved = copy game.groove
    held.stroke.move_to(spot, edit moved)
    edits.set_groove(moved)
  }

  is_ahead = gestures.is_in_grip(game.groove, spot) and gestures.lead(game.groove, spot) > 0.5
  cursor.aim_at(if is_ahead { spot.nearest_ring() } else { none })
}

pub fn up(id: Int) {
  held = @press else return
  if held.pointer != id { return }
  if held.stroke.is_drag {
    carry_out(held.stroke.release(game.groove))
  } else {
    end_tap(held.stroke)
  }

  edits.let_go()
}

pub fn cancel(id: Int) {
  if @press?.pointer == id { edits.let_go() }
}

pub fn leave() { cursor.aim_at(none) }

fn end_tap(tap: Stroke) {
  site = tap.last.nearest_site(game.layout)
  is_on_stud = game.puzzle.disc.studs.has(site)

  // On a disc that shows as won, a tap is only for listening.
  outcome = if judging.is_won {
    Outcome.ignored
  } else {
    tap.release(game.groove, is_on_stud: is_on_stud)
  }

  // A beat that's placed is sounded as the groove changes.
  if is_on_stud and outcome is not :placed(_) { game.sound_site(site.spoke, site.ring) }
  carry_out(outcome)
}

fn carry_out(take outcome: Outcome) {
  match take outcome {
    :placed(groove) | :went_back(groove) => edits.set_groove(groove)
    :refused(refusal) => remarks.refuse(refusal)
    :allowed => remarks.withdraw_refusal()

    // The player has tried nothing new, so the last refusal still stands.
    :ignored => {}
  }
}
