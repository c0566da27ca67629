// What a player does.
import test_tabs { BrowserTab, css, wait }
import ./discs { Dial, place }

pub fn disc() -> Text { css(".turntable .overlay") }

pub fn point_to(tab: BrowserTab, beat: Int, ring: Int, dial: Dial = Dial {}) {
  (x, y) = place(F64(beat), ring, dial: dial)
  tab.point_at(disc(), x, y)
}

pub fn tap_site(tab: BrowserTab, beat: Int, ring: Int) {
  point_to(tab, beat, ring)
  tab.pointer_down()
  tab.pointer_up()
}

// Takes the cutter at the rim and drags it through a ring for each beat, without letting go.
pub fn start_dragging(tab: BrowserTab, rings: [Int], dial: Dial = Dial {}) {
  point_to(tab, -1, -1, dial: dial)
  tab.pointer_down()
  for beat, ring in rings {
    (x, y) = place(F64(beat) + 0.05, ring, dial: dial)
    tab.point_at(disc(), x, y)
  }
}

pub fn drag_through(tab: BrowserTab, rings: [Int], dial: Dial = Dial {}) {
  start_dragging(tab, rings, dial: dial)
  tab.pointer_up()
}

// Presses each of these keys in turn, as in "b left up".
pub fn press_keys(tab: BrowserTab, keys: Str) {
  for key in keys.words() { tab.press(key) }
}

// Cuts a ring for each beat with the arrow keys, from an empty groove.
pub fn cut_by_keys(tab: BrowserTab, rings: [Int]) {
  for beat, ring in rings {
    inside_last_lap = if beat < 12 { 0 } else { rings[beat - 12] + 1 }
    straight_on = max(if beat == 0 { 0 } else { rings[beat - 1] }, inside_last_lap)
    for _ in 0..(ring - straight_on).abs() {
      tab.press(if ring < straight_on { "up" } else { "down" })
    }

    tab.press("right")
  }
}

// Presses a beat in the score, by the name that the page gives it, as in "lap 2, beat 5".
pub fn pick_in_score(tab: BrowserTab, name: Str) {
  tab.click(css(`.beat[aria-label^="` + name + `:"]`))
}

pub fn spin_through(tab: BrowserTab) {
  tab.set_frame_rate(2)
  tab.press("s")
  wait(10s)
}

// Drags from a ring through some others, all on one beat's spoke.
pub fn drag_along(tab: BrowserTab, beat: Int, rings: [Int]) {
  point_to(tab, beat, rings[0])
  tab.pointer_down()
  for ring in rings[1..] { point_to(tab, beat, ring) }
  tab.pointer_up()
}

pub fn spin_from(tab: BrowserTab, beat_name: Str, frame_rate: Int = 25) {
  tab.set_frame_rate(frame_rate)
  pick_in_score(tab, beat_name)
  tab.click("Spin")
}
