// Where the player is working: at the picked beat while bending, and otherwise on the next spoke.
import ./bend { Bend }
import ./game

// This is none unless the player is bending.
pub var bending: Bend? = none

// The ring that the pointer or the keys are pointing to on the next spoke.
var aim: Int? = none

pub live is_bending = @bending is not none
pub live picked_beat: Size? = @bending?.beat

// The beats that have given way to the picked one.
pub live gave_way: List<Int> = if @bending is some(bend) { bend.gave_way(game.groove) } else { [] }

// The spoke being worked on is this beat's, which is the picked one or else the next.
pub live working_beat: Size = @picked_beat else game.groove.beats()

pub live open_rings = if @bending is some(bend) {
  bend.open_rings()
} else {
  game.groove.open_rings()
}

pub live aimed_ring = if game.groove.is_finished() {
  none
} else {
  @aim.map(ring => game.groove.nearest_open(ring))
}

// With no aim, the cutter goes straight on if it can.
pub live course = @aimed_ring else game.groove.nearest_open(game.groove.head())

pub fn set_bending(take bending: Bend?) { @bending = bending }

// There's no cutter to aim while bending.
pub fn aim_at(ring: Int?) {
  @aim = if @is_bending { none } else { ring }
}
