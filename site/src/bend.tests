import ./groove { Layout }
import ./helpers/discs { answer }

const lullaby = Layout { spokes: 12, rings: 6 }

fn picked(layout: Layout, path: [Int], beat: Int) -> Bend {
  Bend.near(Groove.along(layout, path), beat) else panic("there's no beat to pick")
}

test "earlier and later beats give way to a move inward, and so does the next lap" {
  bend = picked(lullaby, answer, 2)
  bent = bend.to(4) else panic("refused")
  expect bent.path == [0, 2, 4, 2] + answer[4..14] + [5] + answer[15..]
  expect bend.gave_way(bent) == [1, 3, 14] and bend.to(5) is none
}

test "the rim, the hub and the other laps limit a beat's reach" {
  expect picked(lullaby, answer, 0).open_rings() == [0, 1]
  expect picked(lullaby, answer, 21).open_rings() == [4, 5]
  expect picked(lullaby, answer[..22], 21).open_rings() == [1, 2, 3, 4, 5]
}

test "a pick stops at the first beat, and short of the hub" {
  expect picked(lullaby, answer, -1).beat == 0 and picked(lullaby, answer, 22).beat == 21
  expect Bend.near(Groove(lullaby), 0) is none
}

fn every_groove(layout: Layout, beats: Size) -> List<Groove> {
  if beats == 0 { return [Groove(layout)] }
  every_groove(layout, beats - 1)
    .flat_map(groove => groove.open_rings().map(ring => Groove.along(layout, groove.path + [ring])))
}

// This is the slow model. It looks through every groove that could be cut.
test "on a small disc, every bend moves each beat the least of any groove that would do" {
  layout = Layout { spokes: 4, rings: 4 }
  grooves = every_groove(layout, each(1, 2, 4, 5, 6, 9, 13, 16, 17))
  for i in 0..grooves.size by grooves.size.ceil_div(40) {
    start = grooves[i]
    alike = grooves.filter(other => other.is_finished() == start.is_finished())
    for beat in 0..pickable_beats(start) {
      for ring in -1..=layout.hub() + 1 {
        would_do = alike.filter(other => other.path[beat] == ring)
        bent = picked(layout, start.path, beat).to(ring)
        expect (bent is none) == would_do.is_empty()
        found = bent else continue
        expect would_do.has(found)
        for at, was in start.path {
          expect would_do.all(other => (other.path[at] - was).abs() >= (found.path[at] - was).abs())
        }
      }
    }
  }
}
