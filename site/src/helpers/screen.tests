// Reading back what the page shows.
import math { tau }
import test_tabs { BrowserTab, css, wait }
import ../geometry { Point }
import ./discs { Dial, place }

pub const two_voices = "Your groove is the chimes, and the original is the flute beside them."
pub const rings_true = "It rings true! Every note is on its beat."

pub fn status(tab: BrowserTab) -> Text { tab.texts(css(".advice")).join(" ") }

// The texts of all that a selector matches, run together.
pub fn letters(tab: BrowserTab, selector: Str) -> Text { tab.texts(css(selector)).join("") }

// Reads "x y".
fn point_in(text: Str) -> Point {
  [x, y] = text.split(' ').list().filter_map(number => number.to_float()) else panic("not a point")
  Point { x, y }
}

// The corners of a line, read back from its SVG path data.
pub fn corners_of(path: Str) -> List<Point> {
  path[1..].split('L').list().map(corner => point_in(corner))
}

pub fn drawn_corners(tab: BrowserTab, selector: Str) -> List<Point> {
  corners_of(tab.attribute(css(selector), "d") else panic("{selector} has no line"))
}

// The ring at which the drawn groove crosses each spoke, read back from the picture.
pub fn drawn_rings(tab: BrowserTab, dial: Dial = Dial {}) -> List<Int> {
  corners = drawn_corners(tab, ".groove .trench")
  var rings = List<Int>()
  for i in 16..corners.size by 16 {
    Point { x, y } = corners[i]
    ring = ((dial.radius(0) - x.hypot(y)) / dial.gap()).round().to_int_clamped()
    (true_x, true_y) = place(F64(rings.size), ring, dial: dial)
    expect (x - true_x).hypot(y - true_y) < 0.2
    rings.push(ring)
  }

  rings
}

// Where the disc has marks of a kind, each as a spoke and a ring that count from 1.
pub fn marks_from_1(tab: BrowserTab, kind: Str) -> List<(Int, Int)> {
  List.filled_by(tab.count(css(".platter .{kind}")), i => {
    moved = tab.attribute(css(".platter :nth-child({i + 1} of .{kind})"), "transform") else ""
    Point { x, y } = point_in(moved.replace("translate(", "").replace(")", ""))
    spoke = (x.atan2(-y) / tau * 12.0).round().to_int_clamped().floor_mod(12)
    (spoke + 1, ((428.0 - x.hypot(y)) / Dial {}.gap()).round().to_int_clamped())
  })
}

// Checks that a spin has just so long left to run.
pub fn expect_end(tab: BrowserTab, left: Duration, advice: Str, verdict: Str) {
  wait(left - 1ms)
  expect status(tab) == advice
  wait(1ms)
  expect status(tab) == verdict and tab.count(css(".needle")) == 0
}
