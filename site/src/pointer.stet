// A mouse or a finger on the disc. gestures.stet has what each drag or tap means.
import ./cursor
import ./edits
import ./game
import ./geometry { Point, Spot, picture_size }
import ./gestures { Outcome, Press }
import ./judging
import ./playback
import ./remarks
import ./strays

var latest_press: Press? = none

// A key, a button or another tab can end a press while its pointer is still down.
live press = if edits.is_held { @latest_press } else { none }

// Where a drag is pulling the cutter.
pub live pull: Spot? = if @press is some(press) and press.is_cutting(game.groove) {
  press.last
} else {
  none
}

// From the groove's head to the cutter, which a drag may have taken part of the way to the next
// beat.
pub live trail: List<Spot> = match @pull {
  some(spot) => geometry.toward(game.groove, gestures.lead(game.groove, spot), spot.ring)
  none => [Spot.at(game.groove.beats() - 1, game.groove.head())]
}

// A hand on a spinning disc stops it. It cuts nothing until the disc is upright, since `spot_of`
// takes it to be.
pub fn down(event: PointerEvent) {
  if event.button != 0 { return }
  if playback.is_spinning { return playback.stop() }
  if playback.is_coasting or strays.is_stray(event) or is_second_finger(event) { return }

  spot = spot_of(event)
  if cursor.is_bending and gestures.beat_under(game.groove, spot) is some(beat) { edits.pick(beat) }
  edits.take_hold()
  @latest_press = Press(spot, picture_size / event.width, pointer: event.id, bend: cursor.bending)
}

pub fn move(event: PointerEvent) {
  if is_second_finger(event) { return }
  spot = spot_of(event)
  if edits.is_held and edit @latest_press is some(press) {
    var moved = copy game.groove
    press.move_to(spot, edit moved)
    edits.set_groove(moved)
  }

  is_ahead = gestures.is_in_grip(game.groove, spot) and gestures.lead(game.groove, spot) > 0.5
  cursor.aim_at(if is_ahead { spot.nearest_ring() } else { none })
}

pub fn up(event: PointerEvent) {
  if @press is some(press) and press.pointer == event.id {
    if press.is_drag { carry_out(press.release(game.groove)) } else { end_tap(press) }
    edits.let_go()
  }
}

pub fn cancel(event: PointerEvent) {
  if @press?.pointer == event.id { edits.let_go() }
}

pub fn leave() { cursor.aim_at(none) }

fn is_second_finger(event: PointerEvent) -> Bool {
  @press is some(press) and press.pointer != event.id
}

fn spot_of(event: PointerEvent) -> Spot {
  Point {
    x: (event.x / event.width - 0.5) * picture_size,
    y: (event.y / event.height - 0.5) * picture_size,
  }.spot(game.layout)
}

fn end_tap(tap: Press) {
  site = tap.last.nearest_site(game.layout)
  is_on_stud = game.puzzle.disc.studs.has(site)

  // On a disc that shows as won, a tap is only for listening.
  outcome = if judging.is_won {
    Outcome.ignored
  } else {
    tap.release(game.groove, is_on_stud: is_on_stud)
  }

  // A beat that's placed is sounded as the groove changes.
  if is_on_stud and outcome is not :placed(_) { game.sound_site(site.spoke, site.ring) }
  carry_out(outcome)
}

fn carry_out(take outcome: Outcome) {
  match take outcome {
    :placed(groove) | :went_back(groove) => edits.set_groove(groove)
    :refused(refusal) => remarks.refuse(refusal)
    :allowed => remarks.withdraw_refusal()

    // The player has tried nothing new, so the last refusal still stands.
    :ignored => {}
  }
}
