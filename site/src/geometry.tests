import ./catalog { Grade }

const six_rings = Layout { spokes: 8, rings: 6 }

test "beats go clockwise from the top, and rings go inward" {
  expect Spot.at(0, 0).point(six_rings).distance_to(Point { x: 0.0, y: -380.0 }) < 0.01
  expect Spot.at(2, 1).point(six_rings).distance_to(Point { x: 332.0, y: 0.0 }) < 0.01
  expect Spot.at(12, 6).point(six_rings).distance_to(Point { x: 0.0, y: 92.0 }) < 0.01
}

test "a point's spot is the one that's drawn there" {
  spot = Spot { beat: each(0.25, 3.0, 7.5), ring: each(-1.0, 2.5, 6.0) }
  found = spot.point(six_rings).spot(six_rings)
  expect found.beat.is_near(spot.beat, 0.0001) and found.ring.is_near(spot.ring, 0.0001)
}

test "the groove that's drawn goes through the sites it sounds, and clears all the others" {
  layout = each(Grade.all).layout()
  clearance = stud_radius(layout) + groove_width / 2.0
  for from in 0..layout.rings {
    for to in max(0, from - 2)..=min(from + 2, layout.rings) {
      var groove = Groove(layout)
      while groove.head() != from { groove.cut(groove.nearest_open(from)) }
      beat = groove.beats()
      expect groove.cut(to)
      expect spot_on(groove, beat, 0) == Spot.at(beat - 1, from)
      expect spot_on(groove, beat, pieces) == Spot.at(beat, to)

      for site in layout.sites() {
        if site == layout.site(beat - 1, from) or site == layout.site(beat, to) { continue }
        stud = Spot.at(site.spoke, site.ring).point(layout)
        for piece in 0..=pieces {
          expect spot_on(groove, beat, piece).point(layout).distance_to(stud) > clearance
        }
      }
    }
  }
}
