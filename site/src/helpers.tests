// Steps that the page tests share.
import json
import math { tau }
import test_tabs { BrowserTab, css, open_blank_tab, wait }
import ./progress { Progress, Record }
import ./speaker { Cue, Speaker }

// It stands in for the synthesizer, so a test can read its calls, and needn't run in Chromium.
pub data Listener {}

pub Listener is Speaker {
  fn play(self, _cues: [Cue]) {}
  fn hush(self) {}
  fn lag_ms(self) -> u32 { 0 }
  fn check_for_breaks(self) -> Int { 0 }
  fn is_waking(self) -> Bool { false }
}

pub fn disc() -> Text { css(".turntable .overlay") }

// The spokes and rings of a disc. Unless a step is given one, it's a lullaby's.
pub data Dial { spokes: Int = 12, rings: Int = 6 }

// These are worked out here from the picture's measurements. The rim has a radius of 428 and the
// hub of 92, and the rings are evenly spaced between them.
fn Dial.gap(self) -> F64 { (428.0 - 92.0) / F64(@rings + 1) }
pub fn Dial.radius(self, ring: Int) -> F64 { 428.0 - @gap() * F64(ring + 1) }

pub fn place(beat: F64, ring: Int, dial: Dial = Dial {}) -> (F64, F64) {
  angle = beat / F64(dial.spokes) * tau
  (dial.radius(ring) * angle.sin(), -dial.radius(ring) * angle.cos())
}

// `rows` has a row of studs for each ring, with a column for each spoke.
pub data PinnedDisc { key: Text, title: Text, tune: Text, rows: List<Text> }

pub fn PinnedDisc.dial(self) -> Dial { Dial { spokes: @rows[0].size, rings: @rows.size } }

const pinned_text: [u8] = embed "pinned_discs.txt"

// The first and the last disc of each grade, as they were first published.
pub fn pinned_discs() -> List<PinnedDisc> {
  pinned_text.utf8_lossy().trim().split_text("\n\n").list().map(block => {
    lines = block.lines().map(line => Text(line))
    PinnedDisc { key: lines[0], title: lines[1], tune: lines[2], rows: lines[3..] }
  })
}

pub fn point_to(tab: BrowserTab, beat: Int, ring: Int, dial: Dial = Dial {}) {
  (x, y) = place(F64(beat), ring, dial: dial)
  tab.point_at(disc(), x, y)
}

pub fn tap_site(tab: BrowserTab, beat: Int, ring: Int) {
  point_to(tab, beat, ring)
  tab.pointer_down()
  tab.pointer_up()
}

// Takes the cutter at the rim and drags it through a ring for each beat, without letting go.
pub fn start_dragging(tab: BrowserTab, rings: [Int], dial: Dial = Dial {}) {
  point_to(tab, -1, -1, dial: dial)
  tab.pointer_down()
  for beat, ring in rings {
    (x, y) = place(F64(beat) + 0.05, ring, dial: dial)
    tab.point_at(disc(), x, y)
  }
}

pub fn drag_through(tab: BrowserTab, rings: [Int], dial: Dial = Dial {}) {
  start_dragging(tab, rings, dial: dial)
  tab.pointer_up()
}

// The ring at which the drawn groove crosses each spoke, read back from the picture.
pub fn drawn_rings(tab: BrowserTab, dial: Dial = Dial {}) -> List<Int> {
  outline = tab.attribute(css(".groove .trench"), "d") else panic("the groove has no outline")
  corners = outline.split('L').list()
  var rings = List<Int>()
  for i in 16..corners.size by 16 {
    [x, y] =
      corners[i].split(' ').list().filter_map(number => number.to_float()) else panic("not a point")
    ring = ((dial.radius(0) - x.hypot(y)) / dial.gap()).round().to_int_clamped()
    (true_x, true_y) = place(F64(rings.size), ring, dial: dial)
    expect (x - true_x).hypot(y - true_y) < 0.2
    rings.push(ring)
  }

  rings
}

// Most tests play the first lullaby. Here are its studs, with a column for each spoke and a row for
// each ring, and then its tune.
//
//     E C D G . . . D E . G E
//     . . . . E . E . . . . .
//     C . G . . E . C . G E G
//     . G . E C . G . D G . .
//     E . D . . E G E D . . .
//     . . . G D . . E . C D C
pub const tune = "ECDG––ECDG––E–DG–EGEDC"

// The rings of a groove that wins it.
pub const answer: List<Int> = [0, 0, 0, 0, 0, 0, 1, 2, 3, 3, 3, 4, 4, 5, 4, 5, 4, 4, 4, 4, 4, 5, 6]

pub fn status(tab: BrowserTab) -> Text { tab.texts(css(".advice")).join(" ") }

// The texts of all that a selector matches, run together.
pub fn letters(tab: BrowserTab, selector: Str) -> Text { tab.texts(css(selector)).join("") }

// Cuts a ring for each beat with the arrow keys, from an empty groove.
pub fn cut_by_keys(tab: BrowserTab, rings: [Int]) {
  for beat, ring in rings {
    inside_last_lap = if beat < 12 { 0 } else { rings[beat - 12] + 1 }
    straight_on = max(if beat == 0 { 0 } else { rings[beat - 1] }, inside_last_lap)
    for _ in 0..(ring - straight_on).abs() {
      tab.press(if ring < straight_on { "up" } else { "down" })
    }

    tab.press("right")
  }
}

pub fn spin_through(tab: BrowserTab) {
  tab.set_frame_rate(2)
  tab.press("s")
  wait(10s)
}

// Reads a groove as the page counts it, with rings from 1, as in "1 1 2 / 3 5 hub" on a lullaby.
pub fn rings_of(text: Str) -> List<Int> {
  text
    .replace("/", "")
    .replace("hub", "7")
    .words()
    .list()
    .map(word => (word.to_int() else panic("not a ring")) - 1)
}

// Presses each of these keys in turn, as in "b left up".
pub fn press_keys(tab: BrowserTab, keys: Str) {
  for key in keys.words() { tab.press(key) }
}

// A groove of so many beats that keeps to ring 1 for a lap, then to ring 2, and so on.
pub fn ring_by_ring(beats: Size) -> List<Int> { List.filled_by(beats, beat => beat / 12) }

// Opens a disc with a groove that was saved on an earlier visit, and perhaps won then.
pub fn open_with(rings: [Int], key: Str = "lullaby-1", has_won: Bool = false) -> BrowserTab {
  tab = open_blank_tab()
  visit_with(tab, rings, key: key, has_won: has_won)
  tab
}

pub fn visit_with(tab: BrowserTab, rings: [Int], key: Str = "lullaby-1", has_won: Bool = false) {
  record = Record { draft: rings, winning: if has_won { rings } else { [] } }
  save = json.fill(`{"records": {"KEY": ?}}`, record).replace("KEY", key)
  tab.store(:local, "spiral-groove", save)
  tab.visit("/?disc={key}")
}

pub fn saved_record(tab: BrowserTab, key: Str = "lullaby-1") -> Record {
  json.decode<Progress>(tab.stored(:local, "spiral-groove") else "").record(key)
}

// Presses a beat in the score. The lap and the beat count from 1, as they do on the page.
pub fn pick_in_score(tab: BrowserTab, lap: Int, beat: Int) {
  tab.click(css(`.beat[aria-label^="` + "lap {lap}, beat {beat}:" + `"]`))
}

// Where the disc has marks of a kind, each as a spoke and a ring that count from 1.
pub fn marks(tab: BrowserTab, kind: Str) -> List<(Int, Int)> {
  List.filled_by(tab.count(css(".platter .{kind}")), i => {
    moved = tab.attribute(css(".platter :nth-child({i + 1} of .{kind})"), "transform") else ""
    [x, y] = moved
        .replace("translate(", "")
        .replace(")", "")
        .words()
        .list()
        .filter_map(number => number.to_float())
      else panic("not a point")
    spoke = (x.atan2(-y) / tau * 12.0).round().to_int_clamped().floor_mod(12)
    (spoke + 1, ((428.0 - x.hypot(y)) / Dial {}.gap()).round().to_int_clamped())
  })
}
