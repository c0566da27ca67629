import ./catalog { Grade }
import ./helpers/screen { corners_of }

const six_rings = Layout { spokes: 8, rings: 6 }

test "beats go clockwise from the top, and rings go inward" {
  expect Spot.at(0, 0).point(six_rings).distance_to(Point { x: 0.0, y: -380.0 }) < 0.01
  expect Spot.at(2, 1).point(six_rings).distance_to(Point { x: 332.0, y: 0.0 }) < 0.01
  expect Spot.at(12, 6).point(six_rings).distance_to(Point { x: 0.0, y: 92.0 }) < 0.01
}

test "a point's spot is the one that's drawn there" {
  spot = Spot { beat: each(0.25, 3.0, 7.5), ring: each(-1.0, 2.5, 6.0) }
  found = spot.point(six_rings).spot(six_rings)
  expect found.beat.is_near(spot.beat, 0.0001) and found.ring.is_near(spot.ring, 0.0001)
}

// From a point to the nearest part of the straight piece between `from` and `to`.
fn distance_to_piece(point: Point, from: Point, to: Point) -> F64 {
  (dx, dy) = (to.x - from.x, to.y - from.y)
  share =
    (((point.x - from.x) * dx + (point.y - from.y) * dy) / (dx * dx + dy * dy)).clamp(0.0, 1.0)
  point.distance_to(Point { x: from.x + share * dx, y: from.y + share * dy })
}

fn distance_to_line(point: Point, corners: [Point]) -> F64 {
  var nearest = picture_size
  for i in 1..corners.size {
    nearest = min(nearest, distance_to_piece(point, corners[i - 1], corners[i]))
  }

  nearest
}

// This tries each move that a beat can make, from the one that leaves the rim to those into the
// hub.
test "the groove that's drawn goes through the sites it sounds, and clears all the others" {
  layout = each(Grade.all).layout()
  clearance = stud_radius(layout) + groove_width / 2.0
  for from in rim..layout.rings {
    for to in max(0, from - 2)..=min(from + 2, layout.rings) {
      var groove = Groove(layout)
      while groove.head() != from { groove.cut(groove.nearest_open(from)) }
      beat = groove.beats()
      expect groove.cut(to)
      expect spot_on(groove, beat, 0) == Spot.at(beat - 1, from)
      expect spot_on(groove, beat, pieces) == Spot.at(beat, to)

      corners = corners_of(outline(groove))
      expect corners.size == groove.beats() * pieces + 1
      for site in layout.sites() {
        stud = Spot.at(site.spoke, site.ring).point(layout)
        distance = distance_to_line(stud, corners[beat * pieces..])
        if site == layout.site(beat - 1, from) or site == layout.site(beat, to) {
          expect distance < 0.1
        } else {
          expect distance > clearance
        }
      }
    }
  }
}

// Each aim is a ring to steer toward. After the last, the groove keeps as far out as it can, and so
// runs right beside the lap before.
test "the groove that's drawn runs from the rim to the hub, and never touches itself" (
  grade: Grade,
  aims: List<u8>,
) {
  var groove = Groove(grade.layout())
  while not groove.is_finished() {
    groove.cut(groove.nearest_open(Int(aims.get(groove.beats()) else 0) % grade.rings))
  }

  corners = corners_of(outline(groove))
  spindle = Point { x: 0.0, y: 0.0 }
  expect corners[0].distance_to(spindle).is_near(rim_radius, 0.1)
  expect corners[corners.size - 1].distance_to(spindle).is_near(hub_radius, 0.1)

  // A corner could only come near the stretch that's about a lap later.
  for i in 0..corners.size - (grade.spokes - 1) * pieces {
    first = i + (grade.spokes - 1) * pieces
    next_lap = corners[first..min(first + 2 * pieces, corners.size)]
    expect distance_to_line(corners[i], next_lap) > groove_width
  }
}
