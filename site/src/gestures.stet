// What a drag or a tap on the disc does to the groove. All of it goes through `cut`, `rewind` or a
// bend, so no gesture can break the groove's rules.
import ./bend { Bend, pickable_beats }
import ./geometry { Spot }
import ./groove { Groove, Layout }

// A press is a tap while it stays within either of these, in the picture's units and in pixels.
// The hundredth is for rounding in the pointer's position.
const tap_slop = 14.0
const tap_slop_pixels = 10.01

// A drag has hold of the cutter from this far behind the groove's head to this far ahead, in beats.
// Going back any further takes a beat off.
const grip_behind = -0.35
const grip_ahead = 1.4

// A drag that ends this many beats ahead of the head was meant for the next spoke.
const nearly_there = 0.55

// Why a press, a key or a button changed nothing.
pub table Refusal | advice: Str {
  would_cross     | "The groove can’t cross itself. Stay inside the last lap."
  too_far         | "That’s too far to swerve. The cutter moves two rings a beat at most."
  hub_too_far     | "The hub is out of reach. Keep circling inward."
  wrong_spoke     | "The groove goes clockwise, a beat at a time. Pick a marked spot on the next spoke."
  missed_cutter   | "To cut, drag from the end of the groove, where the cutter is."
  no_room         | "There’s no room to bend it that far."
}

// What comes of a press as it's let go.
pub type Outcome =
  | placed(Groove)  // A beat is cut or moved.
  | went_back(Groove)
  | refused(Refusal)
  | allowed  // It was for the cutter, and leaves nothing to do or to refuse.
  | ignored  // It wasn't for the cutter, and asks for no bend.

// One press of a pointer, from when it goes down until it's let go. It bends if it begins with a
// `bend`, and otherwise it cuts.
pub type Press {
  pub readonly pointer: Int,
  bend: Bend?,
  start: Spot,
  slop: F64,
  pub readonly last: Spot,
  pub readonly is_drag: Bool = false,
  found_groove: Bool = false,
}

// `pixel` is the size of one of the screen's pixels, in the picture's units.
pub fn Press.new(start: Spot, pixel: F64, pointer: Int = 0, take bend: Bend? = none) -> Press {
  Press { pointer, bend, start, slop: max(tap_slop, tap_slop_pixels * pixel), last: start }
}

pub fn Press.move_to(edit self, spot: Spot, edit groove: Groove) {
  if not @is_drag and @is_wobble(spot, groove.layout) { return }
  match @bend {
    some(bend) => @drag_picked_beat(spot, bend, edit groove)
    none => @drag_cutter(spot, edit groove)
  }

  @is_drag = true
  @last = spot
}

pub fn Press.release(self, groove: Groove, is_on_stud: Bool = false) -> Outcome {
  match @bend {
    some(bend) => if @is_drag { :ignored } else { tap_to_bend(groove, @start, bend) }
    none => if @is_drag { @drop_cutter(groove) } else { tap_to_cut(groove, @start, is_on_stud) }
  }
}

// Whether it's a drag that has hold of the cutter.
pub fn Press.is_cutting(self, groove: Groove) -> Bool {
  @bend is none and @is_drag and not groove.is_finished() and is_in_grip(groove, @last)
}

fn Press.is_wobble(self, spot: Spot, layout: Layout) -> Bool {
  spot.point(layout).distance_to(@start.point(layout)) < @slop
}

fn Press.drag_cutter(edit self, spot: Spot, edit groove: Groove) {
  if not @is_drag {
    @found_groove = is_in_grip(groove, @start) or rewind_to(edit groove, @start)
  }

  if is_deep_in_hub(groove, spot) {
    if groove.cut(groove.layout.hub()) { @found_groove = true }
  } else if is_in_grip(groove, @last) {
    @found_groove = true
    follow(edit groove, @last, spot)
  }
}

fn Press.drop_cutter(self, groove: Groove) -> Outcome {
  if not @found_groove and not groove.is_finished() { return :refused(:missed_cutter) }
  if @is_cutting(groove) and lead(groove, @last) >= nearly_there {
    return cut_or_refuse(groove, groove.nearest_open(@last.nearest_ring()))
  }

  :allowed
}

// A drag from the groove takes the picked beat as near to the pointer's ring as it can go.
fn Press.drag_picked_beat(edit self, spot: Spot, bend: Bend, edit groove: Groove) {
  if not @is_drag { @found_groove = beat_under(groove, @start) == bend.beat }

  // A drag that overshoots the spindle is heading outward again, which isn't what it meant.
  is_far_side = beats_past(groove.layout, bend.beat, spot).abs() > F64(groove.layout.spokes) / 4.0
  if @found_groove and (is_deep_in_hub(groove, spot) or not is_far_side) {
    groove = bend.toward(spot.nearest_ring())
  }
}

// While bending, this is the beat that a press picks, if it's on the groove.
pub fn beat_under(groove: Groove, spot: Spot) -> Size? {
  beat = try groove.beat_at(spot.nearest_site(groove.layout))
  if beat < pickable_beats(groove) { beat } else { none }
}

// How many beats past a beat's spoke a spot is, going the shorter way round.
fn beats_past(layout: Layout, beat: Int, spot: Spot) -> F64 {
  lap = F64(layout.spokes)
  (spot.beat - F64(beat) + lap / 2.0).floor_mod(lap) - lap / 2.0
}

// How many beats ahead of the groove's head a spot is.
pub fn lead(groove: Groove, spot: Spot) -> F64 {
  beats_past(groove.layout, groove.beats() - 1, spot)
}

pub fn is_in_grip(groove: Groove, spot: Spot) -> Bool {
  grip_behind <= lead(groove, spot) <= grip_ahead and not is_deep_in_hub(groove, spot)
}

// Near the spindle, the smallest move is a large turn, so angles there mean nothing.
fn is_deep_in_hub(groove: Groove, spot: Spot) -> Bool { spot.ring > F64(groove.layout.hub()) + 0.6 }

// Cuts a beat on each spoke that the pointer has crossed, or takes one off for each it's gone back.
fn follow(edit groove: Groove, from: Spot, to: Spot) {
  var was = lead(groove, from), now = lead(groove, to)
  while now >= 1.0 and not groove.is_finished() {
    share = if was >= 1.0 { 0.0 } else { (1.0 - was) / (now - was) }
    crossing = Spot { beat: F64(groove.beats()), ring: from.ring + (to.ring - from.ring) * share }
    groove.cut(groove.nearest_open(crossing.nearest_ring()))
    was -= 1.0
    now -= 1.0
  }

  while now < grip_behind and groove.beats() > 0 {
    groove.rewind(groove.beats() - 1)
    now += 1.0
  }
}

// A tap elsewhere on the picked beat's spoke moves it there.
fn tap_to_bend(groove: Groove, spot: Spot, bend: Bend) -> Outcome {
  site = spot.nearest_site(groove.layout)
  is_on_spoke = site == groove.layout.site(bend.beat, site.ring)
    and site.ring >= 0
    and not is_deep_in_hub(groove, spot)
  if not is_on_spoke or beat_under(groove, spot) is not none { return :ignored }
  if bend.to(site.ring) is some(bent) { :placed(bent) } else { :refused(:no_room) }
}

fn tap_to_cut(groove: Groove, spot: Spot, is_on_stud: Bool) -> Outcome {
  (layout, beats) = (groove.layout, groove.beats())
  site = spot.nearest_site(layout)
  if site.ring < 0 { return :allowed }
  if site.ring >= layout.hub() {
    if groove.is_finished() { return :allowed }
    if not groove.can_cut(layout.hub()) { return :refused(:hub_too_far) }
    return cut_or_refuse(groove, layout.hub())
  }

  if not groove.is_finished() and site == layout.site(beats, site.ring) {
    return cut_or_refuse(groove, site.ring)
  }

  if groove.beat_at(site) is some(beat) {
    return if beat + 1 < beats { :went_back(groove.first_beats(beat + 1)) } else { :allowed }
  }

  // On the last beat's spoke, that beat is cut again on another ring.
  if beats > 0 and site == layout.site(beats - 1, site.ring) {
    return cut_or_refuse(groove.first_beats(beats - 1), site.ring)
  }

  // Any stud can be tapped to hear it, so for a stud there's no wrong spoke.
  if groove.is_finished() or is_on_stud { :allowed } else { :refused(:wrong_spoke) }
}

fn cut_or_refuse(take groove: Groove, ring: Int) -> Outcome {
  if groove.cut(ring) { return :placed(groove) }
  :refused(if ring <= groove.wall() { :would_cross } else { :too_far })
}

// Takes the groove back to where it passes `spot`, or returns false if it doesn't.
fn rewind_to(edit groove: Groove, spot: Spot) -> Bool {
  site = spot.nearest_site(groove.layout)
  beat = groove.beat_at(site) else return false
  groove.rewind(beat + 1)
  true
}
