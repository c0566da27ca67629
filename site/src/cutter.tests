import test_tabs { BrowserTab, css, open_tab }
import ./catalog { Grade }
import ./geometry { Point }
import ./helpers/discs { Dial, answer, place, rings_from_1 }
import ./helpers/hearing { Listener }
import ./helpers/saving { open_with }
import ./helpers/screen { drawn_corners, drawn_rings, marks_from_1, status }
import ./helpers/steps { pick_in_score, point_to, press_keys, spin_through }
import ./speaker { Speaker }

with test_tabs, Speaker = Listener {}

// How far the dotted line ends from a ring on the first spoke.
fn shortfall(tab: BrowserTab, ring: Int, dial: Dial) -> F64 {
  (x, y) = place(0.0, ring, dial: dial)
  drawn_corners(tab, ".plan").reversed()[0].distance_to(Point { x, y })
}

test "on carillon-2, the dotted line leads to neither the C nor the E until one is aimed at" {
  dial = Dial { rings: 9 }
  tab = open_tab("/?disc=carillon-2")
  expect shortfall(tab, 0, dial) > 40.0 and shortfall(tab, 1, dial) > 40.0
  ring = each(0, 1)
  point_to(tab, 0, ring, dial: dial)
  expect shortfall(tab, ring, dial) < 30.0 and shortfall(tab, 1 - ring, dial) > 35.0
}

test "on any uncut disc, the dotted line goes clockwise, and ends as near one marked spot as the other" {
  grade = each(Grade.all)
  dial = Dial { spokes: grade.spokes, rings: grade.rings }
  tab = open_tab("/?disc={grade.name}-1")
  line = drawn_corners(tab, ".plan")
  (x, y) = place(-1.0, -1, dial: dial)
  expect line[0].distance_to(Point { x, y }) < 0.1
  expect shortfall(tab, 0, dial).is_near(shortfall(tab, 1, dial), 4.0)
  expect every i in 1..line.size { line[i - 1].x < line[i].x < -40.0 }

  // It's the same whatever the studs are, and once a groove has been taken back.
  for number in 2..=4 {
    tab.visit("/?disc={grade.name}-{number}")
    expect drawn_corners(tab, ".plan") == line
  }

  for key in ["down", "right", "left"] { tab.press(key) }
  expect drawn_corners(tab, ".plan") == line
}

test "the disc marks each ring that the picked beat can reach, in place of the next spoke's" {
  tab = open_with(answer)
  tab.click("Bend")
  expect marks_from_1(tab, "picked") == [(10, 6)]
    and marks_from_1(tab, "opening") == [(10, 5), (10, 6)]
  pick_in_score(tab, "lap 1, beat 1")
  expect marks_from_1(tab, "picked") == [(1, 1)]
    and marks_from_1(tab, "opening") == [(1, 1), (1, 2)]
  tab.click("Back")
  expect drawn_rings(tab) == answer[..22] and marks_from_1(tab, "picked") == []
  tab.click("Bend")
  expect marks_from_1(tab, "opening") == [(10, 2), (10, 3), (10, 4), (10, 5), (10, 6)]
  press_keys(tab, "up up up up")
  expect drawn_rings(tab) == rings_from_1("1 1 1 1 1 1 2 3 3 1 3 5 / 5 6 5 6 5 5 5 5 4 2")
  expect marks_from_1(tab, "picked") == [(10, 2)]
    and marks_from_1(tab, "gave-way") == [(9, 3), (10, 1), (11, 3), (9, 4)]
  tab.click("Done")
  expect marks_from_1(tab, "gave-way") == [] and marks_from_1(tab, "opening") == [(11, 4)]
}

test "a hint is marked while bending, and a bend is marked on a disc that shows as won" {
  tab = open_with(answer)
  spin_through(tab)
  tab.click("Bend")
  expect tab.count(css(".turntable.won")) == 1 and marks_from_1(tab, "picked") == [(10, 6)]
  press_keys(tab, "up h")
  expect status(tab) == "There’s no way to win once lap 2, beat 10 goes to the gap on ring 5."
  expect marks_from_1(tab, "pointer") == [(10, 5)]
}
