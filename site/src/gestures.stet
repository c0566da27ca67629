// What a drag or a tap on the disc does to the groove. All of it goes through `cut`, `rewind` or a
// bend, so no gesture can break the groove's rules.
import ./bend { Bend, pickable_beats }
import ./geometry { Spot }
import ./groove { Groove, Layout }

// A press is a tap while it stays within either of these, in the picture's units and in pixels.
// The hundredth is for rounding in the pointer's position.
const tap_slop = 14.0
const tap_slop_pixels = 10.01

// A drag has hold of the cutter from this far behind the groove's head to this far ahead, in beats.
// Going back any further takes a beat off.
const grip_behind = -0.35
const grip_ahead = 1.4

// A drag that ends this many beats ahead of the head was meant for the next spoke.
const nearly_there = 0.55

// Why a press, a key or a button changed nothing.
pub table Refusal | advice: Str {
  would_cross     | "The groove can’t cross itself. Stay inside the last lap."
  too_far         | "That’s too far to swerve. The cutter moves two rings a beat at most."
  hub_too_far     | "The hub is out of reach. Keep circling inward."
  wrong_spoke     | "The groove goes clockwise, a beat at a time. Pick a marked spot on the next spoke."
  missed_cutter   | "To cut, drag from the end of the groove, where the cutter is."
  no_room         | "There’s no room to bend it that far."
}

// One press of a pointer, from when it goes down until it's let go.
pub type Stroke {
  start: Spot,
  slop: F64,
  pub readonly last: Spot,
  pub readonly is_drag: Bool = false,
  found_groove: Bool = false,
}

// `pixel` is the size of one of the screen's pixels, in the picture's units.
pub fn Stroke.new(start: Spot, pixel: F64) -> Stroke {
  Stroke { start, slop: max(tap_slop, tap_slop_pixels * pixel), last: start }
}

fn Stroke.is_wobble(self, spot: Spot, layout: Layout) -> Bool {
  spot.point(layout).distance_to(@start.point(layout)) < @slop
}

pub fn Stroke.move_to(edit self, spot: Spot, edit groove: Groove) {
  if not @is_drag {
    if @is_wobble(spot, groove.layout) { return }
    @is_drag = true
    @found_groove = is_in_grip(groove, @start) or rewind_to(edit groove, @start)
  }

  if is_deep_in_hub(groove, spot) {
    if groove.cut(groove.layout.hub()) { @found_groove = true }
  } else if is_in_grip(groove, @last) {
    @found_groove = true
    follow(edit groove, @last, spot)
  }

  @last = spot
}

pub fn Stroke.release(self, edit groove: Groove) -> Refusal? {
  if not @is_drag { return tap(edit groove, @start) }
  if not @found_groove and not groove.is_finished() { return :missed_cutter }
  if @is_cutting(groove) and lead(groove, @last) >= nearly_there {
    groove.cut(groove.nearest_open(@last.nearest_ring()))
  }

  none
}

pub fn Stroke.is_cutting(self, groove: Groove) -> Bool {
  @is_drag and not groove.is_finished() and is_in_grip(groove, @last)
}

// While bending, this is the beat that a press picks, if it's on the groove.
pub fn beat_under(groove: Groove, spot: Spot) -> Size? {
  beat = try groove.beat_at(spot.nearest_site(groove.layout))
  if beat < pickable_beats(groove) { beat } else { none }
}

// While bending, a drag from the groove takes the picked beat as near to the pointer's ring as it
// can go.
pub fn Stroke.bend_to(edit self, spot: Spot, bend: Bend, edit groove: Groove) {
  if not @is_drag {
    if @is_wobble(spot, groove.layout) { return }
    @is_drag = true
    @found_groove = beat_under(groove, @start) == bend.beat
  }

  @last = spot

  // A drag that overshoots the spindle is heading outward again, which isn't what it meant.
  is_far_side = beats_past(groove.layout, bend.beat, spot).abs() > F64(groove.layout.spokes) / 4.0
  if @found_groove and (is_deep_in_hub(groove, spot) or not is_far_side) {
    groove = bend.toward(spot.nearest_ring())
  }
}

// While bending, a tap elsewhere on the picked beat's spoke moves it there.
pub fn Stroke.end_bend(self, bend: Bend, edit groove: Groove) -> Refusal? {
  site = @start.nearest_site(groove.layout)
  is_on_spoke = site == groove.layout.site(bend.beat, site.ring)
    and site.ring >= 0
    and not is_deep_in_hub(groove, @start)
  if @is_drag or not is_on_spoke or beat_under(groove, @start) is not none { return none }
  groove = bend.to(site.ring) else return :no_room
  none
}

// How many beats past a beat's spoke a spot is, going the shorter way round.
fn beats_past(layout: Layout, beat: Int, spot: Spot) -> F64 {
  lap = F64(layout.spokes)
  (spot.beat - F64(beat) + lap / 2.0).floor_mod(lap) - lap / 2.0
}

// How many beats ahead of the groove's head a spot is.
pub fn lead(groove: Groove, spot: Spot) -> F64 {
  beats_past(groove.layout, groove.beats() - 1, spot)
}

pub fn is_in_grip(groove: Groove, spot: Spot) -> Bool {
  grip_behind <= lead(groove, spot) <= grip_ahead and not is_deep_in_hub(groove, spot)
}

// Near the spindle, the smallest move is a large turn, so angles there mean nothing.
fn is_deep_in_hub(groove: Groove, spot: Spot) -> Bool { spot.ring > F64(groove.layout.hub()) + 0.6 }

// Cuts a beat on each spoke that the pointer has crossed, or takes one off for each it's gone back.
fn follow(edit groove: Groove, from: Spot, to: Spot) {
  var was = lead(groove, from), now = lead(groove, to)
  while now >= 1.0 and not groove.is_finished() {
    share = if was >= 1.0 { 0.0 } else { (1.0 - was) / (now - was) }
    crossing = Spot { beat: F64(groove.beats()), ring: from.ring + (to.ring - from.ring) * share }
    groove.cut(groove.nearest_open(crossing.nearest_ring()))
    was -= 1.0
    now -= 1.0
  }

  while now < grip_behind and groove.beats() > 0 {
    groove.rewind(groove.beats() - 1)
    now += 1.0
  }
}

fn tap(edit groove: Groove, spot: Spot) -> Refusal? {
  layout = groove.layout
  site = spot.nearest_site(layout)
  if site.ring < 0 { return none }
  if site.ring >= layout.hub() {
    return if groove.is_finished() or groove.cut(layout.hub()) { none } else { :hub_too_far }
  }

  if not groove.is_finished() and site == layout.site(groove.beats(), site.ring) {
    return cut_or_refuse(edit groove, site.ring)
  }

  if rewind_to(edit groove, spot) { return none }
  if groove.beats() > 0 and site == layout.site(groove.beats() - 1, site.ring) {
    return move_head(edit groove, site.ring)
  }

  if groove.is_finished() { none } else { :wrong_spoke }
}

fn cut_or_refuse(edit groove: Groove, ring: Int) -> Refusal? {
  if groove.cut(ring) { none } else if ring <= groove.wall() { :would_cross } else { :too_far }
}

// Cuts the last beat again, on another ring.
fn move_head(edit groove: Groove, ring: Int) -> Refusal? {
  var moved = groove.first_beats(groove.beats() - 1)
  refusal = cut_or_refuse(edit moved, ring)
  if refusal is none { groove = moved }
  refusal
}

// Takes the groove back to where it passes `spot`, or returns false if it doesn't.
fn rewind_to(edit groove: Groove, spot: Spot) -> Bool {
  site = spot.nearest_site(groove.layout)
  beat = groove.beat_at(site) else return false
  groove.rewind(beat + 1)
  true
}
