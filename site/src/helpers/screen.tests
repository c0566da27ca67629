// Reading back what the page shows.
import math { tau }
import test_tabs { BrowserTab, css }
import ./discs { Dial, place }

pub fn status(tab: BrowserTab) -> Text { tab.texts(css(".advice")).join(" ") }

// The texts of all that a selector matches, run together.
pub fn letters(tab: BrowserTab, selector: Str) -> Text { tab.texts(css(selector)).join("") }

// The ring at which the drawn groove crosses each spoke, read back from the picture.
pub fn drawn_rings(tab: BrowserTab, dial: Dial = Dial {}) -> List<Int> {
  outline = tab.attribute(css(".groove .trench"), "d") else panic("the groove has no outline")
  corners = outline.split('L').list()
  var rings = List<Int>()
  for i in 16..corners.size by 16 {
    [x, y] =
      corners[i].split(' ').list().filter_map(number => number.to_float()) else panic("not a point")
    ring = ((dial.radius(0) - x.hypot(y)) / dial.gap()).round().to_int_clamped()
    (true_x, true_y) = place(F64(rings.size), ring, dial: dial)
    expect (x - true_x).hypot(y - true_y) < 0.2
    rings.push(ring)
  }

  rings
}

// Where the disc has marks of a kind, each as a spoke and a ring that count from 1.
pub fn marks(tab: BrowserTab, kind: Str) -> List<(Int, Int)> {
  List.filled_by(tab.count(css(".platter .{kind}")), i => {
    moved = tab.attribute(css(".platter :nth-child({i + 1} of .{kind})"), "transform") else ""
    [x, y] = moved
        .replace("translate(", "")
        .replace(")", "")
        .words()
        .list()
        .filter_map(number => number.to_float())
      else panic("not a point")
    spoke = (x.atan2(-y) / tau * 12.0).round().to_int_clamped().floor_mod(12)
    (spoke + 1, ((428.0 - x.hypot(y)) / Dial {}.gap()).round().to_int_clamped())
  })
}
