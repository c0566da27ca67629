// Where things lie in the picture of the disc, whose origin is the spindle. The first beat's spoke
// points straight up, and the beats go clockwise from there.
import math { tau }
import ./groove { Groove, Layout, Site, rim }

pub const picture_size = 1000.0
pub const disc_radius = 442.0
pub const rim_radius = 428.0
pub const hub_radius = 92.0
pub const groove_width = 9.0

pub data Point { x: F64, y: F64 }

pub fn Point.text(self) -> Text { "{@x.to_fixed(1)} {@y.to_fixed(1)}" }
pub fn Point.distance_to(self, other: Point) -> F64 { (@x - other.x).hypot(@y - other.y) }

// A place in the disc's own terms, which may be between spokes and between rings.
pub data Spot { beat: F64, ring: F64 }

pub fn Spot.at(beat: Int, ring: Int) -> Spot { Spot { beat: F64(beat), ring: F64(ring) } }

pub fn Spot.nearest_ring(self) -> Int { @ring.round().to_int_clamped() }

pub fn Spot.nearest_site(self, layout: Layout) -> Site {
  layout.site(@beat.round().to_int_clamped(), @nearest_ring())
}

pub fn ring_gap(layout: Layout) -> F64 { (rim_radius - hub_radius) / F64(layout.hub() - rim) }
pub fn stud_radius(layout: Layout) -> F64 { ring_gap(layout) * 0.42 }

pub fn ring_radius(layout: Layout, ring: F64) -> F64 {
  rim_radius - (ring - F64(rim)) * ring_gap(layout)
}

pub fn along_spoke(layout: Layout, beat: F64, radius: F64) -> Point {
  angle = beat / F64(layout.spokes) * tau
  Point { x: radius * angle.sin(), y: -radius * angle.cos() }
}

pub fn Spot.point(self, layout: Layout) -> Point {
  along_spoke(layout, @beat, ring_radius(layout, @ring))
}

// The spot under a point, as a beat of the first lap.
pub fn Point.spot(self, layout: Layout) -> Spot {
  Spot {
    beat: (@x.atan2(-@y) / tau).floor_mod(1.0) * F64(layout.spokes),
    ring: (rim_radius - @x.hypot(@y)) / ring_gap(layout) + F64(rim),
  }
}

// The stretch of groove that leads up to each beat is drawn as this many straight pieces.
pub const pieces = 16
const ring_units = pieces * pieces * pieces

pub type Piece = Int where 0 <= it <= pieces

// How much of a change of ring has been made after so many pieces, out of `ring_units`. It starts
// and ends gently, so the groove crosses each spoke squarely and can't graze a stud's neighbors.
fn eased(piece: Piece) -> Int {
  claim 0 <= result <= ring_units

  piece * piece * (3 * pieces - 2 * piece)
}

// How far in the groove is on its way to `beat`, in `ring_units` to a ring.
fn depth(groove: Groove, beat: Int, piece: Piece) -> Int {
  groove.ring_at(beat - 1) * (ring_units - eased(piece)) + groove.ring_at(beat) * eased(piece)
}

// Between the spokes too, a lap is always at least a whole ring inside the one before.
pub proof fn laps_never_meet(groove: Groove, beat: Size, piece: Piece) {
  require beat + groove.layout.spokes < groove.path.size
  claim depth(groove, beat + groove.layout.spokes, piece) >= depth(groove, beat, piece) + ring_units
}

// Where the groove is after so many pieces of its way to `beat`.
pub fn spot_on(groove: Groove, beat: Int, piece: Piece) -> Spot {
  Spot {
    beat: F64(beat - 1) + F64(piece) / F64(pieces),
    ring: F64(depth(groove, beat, piece)) / F64(ring_units),
  }
}

// The groove from the beat `first` to its head. It's at the rim at beat -1.
fn spots_from(groove: Groove, first: Int) -> List<Spot> {
  var spots: List<Spot> = [Spot.at(first, groove.ring_at(first))]
  for beat in first + 1..groove.beats() {
    for piece in 1..=pieces { spots.push(spot_on(groove, beat, piece)) }
  }

  spots
}

// The part of the next beat that's cut when the cutter is `lead` of the way there, and as near to
// `ring` as it can get. It's the start of a curve that the rules allow, so it crosses nothing.
pub fn toward(groove: Groove, lead: F64, ring: F64) -> List<Spot> {
  head = Spot.at(groove.beats() - 1, groove.head())
  if lead < 0.01 { return [head] }
  way = min(lead, 1.0)
  swerve = ((ring - head.ring) / smooth(way)).clamp(
    F64(groove.outermost()) - head.ring,
    F64(groove.innermost()) - head.ring,
  )
  List.filled_by(pieces + 1, piece => {
    part = way * F64(piece) / F64(pieces)
    Spot { beat: head.beat + part, ring: head.ring + swerve * smooth(part) }
  })
}

// The way that any groove sets out from the rim. It ends short of the first spoke, and midway
// between the two rings that can be cut there, so that it favors neither.
pub fn setting_out() -> List<Spot> {
  List.filled_by(pieces + 1, piece => {
    part = F64(piece) / F64(pieces)
    Spot { beat: -1.0 + 0.7 * part, ring: F64(rim) + 1.5 * smooth(part) }
  })
}

// The same curve as `eased`, from 0 to 1.
pub fn smooth(part: F64) -> F64 { part * part * (3.0 - 2.0 * part) }

// How far in the groove is at any moment of a spin.
pub fn ring_between_beats(groove: Groove, position: F64) -> F64 {
  beat = position.floor().to_int_clamped()
  (from, to) = (F64(groove.ring_at(beat)), F64(groove.ring_at(beat + 1)))
  from + (to - from) * smooth(position - position.floor())
}

// These three give SVG path data.
pub fn line_through(layout: Layout, spots: [Spot]) -> Text {
  "M" + spots.map(spot => spot.point(layout).text()).join("L")
}

pub fn outline(groove: Groove) -> Text { line_through(groove.layout, spots_from(groove, -1)) }

// The room that has been used up, which is all that lies between the latest lap and the rim.
pub fn used_room(groove: Groove) -> Text {
  lap = spots_from(groove, max(-1, groove.beats() - 1 - groove.layout.spokes))
  line_through(groove.layout, lap + lap.reversed().map(spot => Spot { ..spot, ring: F64(rim) }))
    + "Z"
}
