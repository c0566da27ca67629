import test_tabs { BrowserTab, css, open_tab }
import ./catalog { Grade }
import ./geometry { Point }
import ./helpers { Dial, Listener, place, point_to }
import ./speaker { Speaker }

with test_tabs, Speaker = Listener {}

// The corners of the dotted line.
fn plan(tab: BrowserTab) -> List<Point> {
  line = tab.attribute(css(".plan"), "d") else panic("there's no dotted line")
  line[1..].split('L').list().map(corner => {
    [x, y] = corner.words().list().filter_map(number => number.to_float()) else panic("not a point")
    Point { x, y }
  })
}

// How far the dotted line ends from a ring on the first spoke.
fn shortfall(tab: BrowserTab, ring: Int, dial: Dial) -> F64 {
  (x, y) = place(0.0, ring, dial: dial)
  plan(tab).reversed()[0].distance_to(Point { x, y })
}

test "on carillon-2, the dotted line leads to neither the C nor the E until one is aimed at" {
  dial = Dial { rings: 9 }
  tab = open_tab("/?disc=carillon-2")
  expect shortfall(tab, 0, dial) > 40.0 and shortfall(tab, 1, dial) > 40.0
  ring = each(0, 1)
  point_to(tab, 0, ring, dial: dial)
  expect shortfall(tab, ring, dial) < 30.0 and shortfall(tab, 1 - ring, dial) > 35.0
}

test "on any uncut disc, the dotted line goes clockwise, and ends as near one marked spot as the other" {
  grade = each(Grade.all)
  dial = Dial { spokes: grade.spokes, rings: grade.rings }
  tab = open_tab("/?disc={grade.name}-1")
  line = plan(tab)
  (x, y) = place(-1.0, -1, dial: dial)
  expect line[0].distance_to(Point { x, y }) < 0.1
  expect shortfall(tab, 0, dial).is_near(shortfall(tab, 1, dial), 4.0)
  expect every i in 1..line.size { line[i - 1].x < line[i].x < -40.0 }

  // It's the same whatever the studs are, and once a groove has been taken back.
  for number in 2..=4 {
    tab.visit("/?disc={grade.name}-{number}")
    expect plan(tab) == line
  }

  for key in ["down", "right", "left"] { tab.press(key) }
  expect plan(tab) == line
}
