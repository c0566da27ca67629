// Steps that the page tests share.
import math { tau }
import test_tabs { BrowserTab, css, wait }

pub fn disc() -> Text { css(".turntable .overlay") }

// Where a site of a lullaby is, worked out here from the picture's measurements: twelve spokes, and
// rings 48 apart from a radius of 380 inward.
pub fn place(beat: F64, ring: Int) -> (F64, F64) {
  radius = 380.0 - 48.0 * F64(ring)
  (radius * (beat / 12.0 * tau).sin(), -radius * (beat / 12.0 * tau).cos())
}

pub fn point_to(tab: BrowserTab, beat: Int, ring: Int) {
  (x, y) = place(F64(beat), ring)
  tab.point_at(disc(), x, y)
}

pub fn tap_site(tab: BrowserTab, beat: Int, ring: Int) {
  point_to(tab, beat, ring)
  tab.pointer_down()
  tab.pointer_up()
}

// Takes the cutter at the rim and drags it through a ring for each beat, without letting go.
pub fn start_dragging(tab: BrowserTab, rings: [Int]) {
  point_to(tab, -1, -1)
  tab.pointer_down()
  for beat, ring in rings {
    (x, y) = place(F64(beat) + 0.05, ring)
    tab.point_at(disc(), x, y)
  }
}

pub fn drag_through(tab: BrowserTab, rings: [Int]) {
  start_dragging(tab, rings)
  tab.pointer_up()
}

// The ring at which the drawn groove of a lullaby crosses each spoke, read back from the picture.
pub fn drawn_rings(tab: BrowserTab) -> List<Int> {
  outline = tab.attribute(css(".groove .trench"), "d") else panic("the groove has no outline")
  corners = outline.split('L').list()
  var rings = List<Int>()
  for i in 16..corners.size by 16 {
    [x, y] =
      corners[i].split(' ').list().filter_map(number => number.to_float()) else panic("not a point")
    ring = ((380.0 - x.hypot(y)) / 48.0).round().to_int_clamped()
    (true_x, true_y) = place(F64(rings.size), ring)
    expect (x - true_x).hypot(y - true_y) < 0.2
    rings.push(ring)
  }

  rings
}

// The tests play the first lullaby. Here are its studs, with a column for each spoke and a row for
// each ring, and then its tune.
//
//     E C D G . . . D E . G E
//     . . . . E . E . . . . .
//     C . G . . E . C . G E G
//     . G . E C . G . D G . .
//     E . D . . E G E D . . .
//     . . . G D . . E . C D C
pub const tune = "ECDG––ECDG––E–DG–EGEDC"

// The rings of a groove that wins it.
pub const answer: List<Int> = [0, 0, 0, 0, 0, 0, 1, 2, 3, 3, 3, 4, 4, 5, 4, 5, 4, 4, 4, 4, 4, 5, 6]

pub fn status(tab: BrowserTab) -> Text { tab.texts(css(".advice")).join(" ") }

// The texts of all that a selector matches, run together.
pub fn letters(tab: BrowserTab, selector: Str) -> Text { tab.texts(css(selector)).join("") }

// Cuts a ring for each beat with the arrow keys, from an empty groove.
pub fn cut_by_keys(tab: BrowserTab, rings: [Int]) {
  for beat, ring in rings {
    inside_last_lap = if beat < 12 { 0 } else { rings[beat - 12] + 1 }
    straight_on = max(if beat == 0 { 0 } else { rings[beat - 1] }, inside_last_lap)
    for _ in 0..(ring - straight_on).abs() {
      tab.press(if ring < straight_on { "up" } else { "down" })
    }

    tab.press("right")
  }
}

pub fn spin_through(tab: BrowserTab) {
  tab.set_frame_rate(2)
  tab.press("s")
  wait(10s)
}
