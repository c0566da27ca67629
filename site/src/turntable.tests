import math { tau }
import random
import test_tabs { BrowserTab, css, open_blank_tab, open_tab }
import ./helpers/discs { answer, pinned_discs, place, rings_from_1, second_answer }
import ./helpers/hearing { Listener, sounds_since }
import ./helpers/saving { begun, open_with, store_save, won }
import ./helpers/screen { drawn_rings, letters, marks_from_1, rings_true, status }
import ./helpers/steps { cut_by_keys, disc, drag_through, pick_in_score, point_to, press_keys, spin_through, start_dragging, tap_site }
import ./speaker { Sound, Speaker }

with test_tabs

test "a drag draws the groove, and is one step to undo" {
  tab = open_tab("/")
  expect tab.is_disabled("Undo") and tab.is_disabled("Back") and tab.is_disabled("Clear")
  drag_through(tab, [1, 0, 2, 3])
  expect drawn_rings(tab) == [1, 0, 2, 3]
  tab.click("Undo")
  expect drawn_rings(tab) == [] and tab.is_disabled("Undo")
  tab.click("Redo")
  tab.click("Back")
  expect drawn_rings(tab) == [1, 0, 2]
  tab.click("Clear")
  expect drawn_rings(tab) == []
  tab.click("Undo")
  expect drawn_rings(tab) == [1, 0, 2]
}

test "taps draw the groove, and the marks show where it can go next" {
  tab = open_tab("/")
  expect tab.count(css(".opening")) == 2
  tap_site(tab, 0, 1)
  expect tab.count(css(".opening")) == 4
  tap_site(tab, 1, 3)
  expect drawn_rings(tab) == [1, 3] and tab.count(css(".opening")) == 5
  point_to(tab, 2, 4)
  expect tab.attribute(css(".opening.aimed"), "transform") == "translate(162.8 -94.0)"
}

test "a drag still edits a disc that shows as won" {
  tab = open_tab("/")
  cut_by_keys(tab, answer)
  spin_through(tab)
  point_to(tab, 1, 0)
  tab.pointer_down()
  point_to(tab, 2, 1)
  tab.pointer_up()
  expect drawn_rings(tab) == [0, 0, 1] and tab.is_visible("Restore win")
}

test "a pointer that isn't down cuts nothing" {
  tab = open_tab("/")
  drag_through(tab, [1])
  point_to(tab, 1, 1)
  point_to(tab, 2, 1)
  expect drawn_rings(tab) == [1]
}

test "a right click on the disc sounds nothing, changes nothing and lets a spin go on"
    with Speaker = Listener {} {
  tab = open_with(answer[..8])
  point_to(tab, 1, 0)
  tab.right_click(disc())
  expect Speaker.play.calls.size == 0 and drawn_rings(tab) == answer[..8]
  tab.press("s")
  point_to(tab, 1, 0)
  tab.right_click(disc())
  expect tab.count(css(".needle")) == 1 and Speaker.hush.calls.size == 0
  expect Speaker.play.calls.size == 1 and drawn_rings(tab) == answer[..8]
}

test "a mouse that hovers takes aim, until it leaves the disc" with Speaker = Listener {} {
  tab = open_with(answer[..8])
  point_to(tab, 8, 3)
  expect letters(tab, ".aim[role=status]") == "Aiming at the D on ring 4."
  tab.hover("Listen")
  expect letters(tab, ".aim[role=status]") == ""
  tab.press("right")
  expect drawn_rings(tab) == answer[..8] + [2]
}

test "a touch that's interrupted keeps what it cut, and a second finger is ignored" {
  tab = open_tab("/")
  (start_x, start_y) = place(-1.0, 0)
  (other_x, other_y) = place(1.0, 3)
  (end_x, end_y) = place(0.8, 0)
  tab.finger_down(disc(), start_x, start_y)
  tab.finger_move(disc(), end_x, end_y)
  tab.finger_down(disc(), other_x, other_y, finger: 2)
  tab.finger_up(finger: 2)
  tab.cancel_touch()

  // The finger went in a straight line, which dips to the second ring on the way.
  expect drawn_rings(tab) == [1]
  tap_site(tab, 1, 2)
  expect drawn_rings(tab) == [1, 2]
  tab.click("Undo")
  tab.click("Undo")
  expect drawn_rings(tab) == [] and tab.is_disabled("Undo")
}

test "a drag that goes out and comes back leaves nothing to undo" {
  tab = open_tab("/")
  start_dragging(tab, [0, 1])
  point_to(tab, 0, 0)
  point_to(tab, -1, -1)
  tab.pointer_up()
  expect drawn_rings(tab) == [] and tab.is_disabled("Undo")
}

test "the room that's used up is shaded, from a lap behind the cutter out to the rim" {
  tab = open_tab("/")
  drag_through(tab, answer[..16])
  shade = (tab.attribute(css(".used-room"), "d") else "").replace("-0.0", "0.0")

  // It runs from the first ring to the sixth, both at three o'clock, and goes back along the rim.
  expect shade.starts_with("M380.0 0.0L") and shade.ends_with("L428.0 0.0Z")
  expect shade.contains("L140.0 0.0L428.0 0.0L")
}

// Drags from a ring through some others, all on one beat's spoke.
fn drag_along(tab: BrowserTab, beat: Int, rings: [Int]) {
  point_to(tab, beat, rings[0])
  tab.pointer_down()
  for ring in rings[1..] { point_to(tab, beat, ring) }
  tab.pointer_up()
}

test "a drag bends a beat as far as it can go, and is one step to undo" {
  dragged = rings_from_1("1 3 5 3 1 1 2 3 4 4 4 5 / 5 6 6 6 5 5 5 5 5 6 hub")
  tab = open_with(answer)
  tab.click("Bend")
  drag_along(tab, 2, [0, 1, 2, 3, 4, 5, 6, 7])
  expect drawn_rings(tab) == dragged
  expect status(tab) == "Bending lap 1, beat 3, at the D on ring 5. 3 other beats gave way."
  tab.press("down")
  expect drawn_rings(tab) == dragged and status(tab) == "There’s no room to bend it that far."
  tab.press("up")
  expect drawn_rings(tab) == rings_from_1("1 2 4 2 1 1 2 3 4 4 4 5") + answer[12..]
  for _ in 0..3 { tab.press("up") }
  expect drawn_rings(tab) == answer
  for _ in 0..4 { tab.click("Undo") }
  expect drawn_rings(tab) == dragged
  tab.click("Undo")
  expect drawn_rings(tab) == answer and tab.is_disabled("Undo")
}

test "a drag sounds each new place once, and a second drag back puts the other beats back"
    with Speaker = Listener {} {
  tab = open_with(answer)
  tab.click("Bend")
  drag_along(tab, 2, [0, 2, 4, 5])
  drag_along(tab, 2, [4, -1])
  expect drawn_rings(tab) == answer
  expect Speaker.play.calls.map(call => call.args.cues.map(cue => cue.sound))
    == [[:chime(:g)], [:chime(:d)], [:chime(:d)]]
}

test "a tap on the picked beat's spoke moves it, and one on the groove picks" {
  bent = rings_from_1("1 1 1 1 1 1 2 1 3 4 4 5 / 5 6 5 6 5 5 4 2 4 6 hub")
  tab = open_with(answer)
  pick_in_score(tab, "lap 2, beat 8")
  tap_site(tab, 7, 1)
  expect drawn_rings(tab) == bent and marks_from_1(tab, "gave-way") == [(8, 1), (9, 3), (7, 4), (9, 4)]
  tab.press("up")
  tap_site(tab, 4, 3)
  expect status(tab) == "There’s no room to bend it that far."
  tap_site(tab, 7, 0)
  expect status(tab) == "Bending lap 1, beat 8, at the D on ring 1."
  expect drawn_rings(tab) == bent and tab.count(css(".gave-way")) == 0
  tab.click("Undo")
  expect drawn_rings(tab) == answer and tab.is_disabled("Undo")
}

test "a tap doesn't bend a disc that shows as won, but a key or a drag does, and that must be spun"
    with Speaker = Listener {} {
  tab = open_with(answer)
  spin_through(tab)
  pick_in_score(tab, "lap 1, beat 6")
  tap_site(tab, 5, 1)
  expect drawn_rings(tab) == answer and tab.count(css(".turntable.won")) == 1
  expect status(tab) == "Bending lap 1, beat 6, at the gap on ring 1."
  if each(false, true) { tab.press("down") } else { drag_along(tab, 5, [0, 1]) }
  expect drawn_rings(tab) == second_answer
  for is_spun in [false, true] {
    if is_spun { spin_through(tab) }
    expect (tab.count(css(".turntable.won")) == 1) == is_spun
      and tab.is_visible("Restore win") != is_spun
    tab.click("Discs")
    expect tab.count(css(".star")) == 1

    // This closes the cabinet, and leaves the bend alone.
    tab.press("escape")
  }

  expect status(tab) == rings_true and tab.is_visible("Done")
}

test "while bending, every stud rings once when it's tapped, and no tap cuts or goes back"
    with Speaker = Listener {} {
  set_time_limit(2m)
  rows = pinned_discs()[0].rows
  tab = open_with(answer[..16])
  for ring in -1..=6 {
    for spoke in [2, 3, 4] {
      pick_in_score(tab, "lap 1, beat 3")
      sounds = Speaker.play.calls.size
      tap_site(tab, spoke, ring)
      moves = spoke == 2 and ring is 1..=3
      is_stud = rows.get(ring) is some(row) and row[spoke] != '.'
      expect Speaker.play.calls.size == sounds + if moves or is_stud { 1 } else { 0 }
      expect (status(tab) == "There’s no room to bend it that far.") == (spoke == 2 and ring >= 5)
      if moves {
        expect drawn_rings(tab)[2] == ring
        tab.press("ctrl+z")
      }

      expect drawn_rings(tab) == answer[..16] and tab.is_visible("Done")
    }
  }
}

test "a key or another tab's change ends a drag that's bending, which stays as a step to undo" {
  (tab, other) = (open_with([0, 0, 0]), open_tab("/"))
  tab.click("Bend")
  point_to(tab, 2, 0)
  tab.pointer_down()
  point_to(tab, 2, 1)
  key = each("left", "escape", none)
  if key is some(name) { tab.press(name) } else { other.press("right") }
  point_to(tab, 2, 3)
  point_to(tab, 3, 3)
  tab.pointer_up()
  if key is none { tab.click("Undo") }
  expect drawn_rings(tab) == [0, 0, 1]
  tab.click("Undo")
  expect drawn_rings(tab) == [0, 0, 0] and tab.is_disabled("Undo")
}

// The first lullaby's answer shows as won.
fn open_on_touch_screen(width: Int, height: Int, rings: [Int], browser: Str = "tab") -> BrowserTab {
  tab = open_blank_tab(browser: browser)
  tab.add_touch_screen()
  tab.resize(width, height)
  store_save(tab, [("lullaby-1", if rings == answer { won(rings) } else { begun(rings) })])
  tab.visit("/?disc=lullaby-1")
  tab
}

// Touches a site, and slips so many pixels before lifting, at a share of a turn from straight down.
// It gives what sounded.
fn slip_on(tab: BrowserTab, beat: Int, ring: Int, pixels: F64, turn: F64 = 0.0) -> List<Sound> {
  earlier = Speaker.play.calls.size
  (x, y) = place(F64(beat), ring)
  slip = pixels * 1000.0 / tab.bounding_box(disc()).width
  tab.finger_down(disc(), x, y)
  if pixels > 0.0 {
    tab.finger_move(disc(), x + slip * (turn * tau).sin(), y + slip * (turn * tau).cos())
  }

  tab.finger_up()
  sounds_since(earlier)
}

test "on a phone, a tap that slips only sounds a stud of a disc that shows as won"
    with Speaker = Listener {} {
  set_time_limit(2m)
  (width, height) = each((390, 844), (320, 640))
  tab = open_on_touch_screen(width, height, answer)
  for pixels in [6.0, 9.0] {
    for eighth in 0..8 {
      expect slip_on(tab, 1, 0, pixels, turn: F64(eighth) / 8.0) == [:chime(:c)]
      expect drawn_rings(tab) == answer and tab.count(css(".turntable.won")) == 1
    }
  }
}

test "on a phone, a tap that slips sounds a far stud, or moves the last beat, and a drag bends it"
    with Speaker = Listener {} {
  set_time_limit(2m)
  moved = rings_from_1("1 1 1 1 1 1 2 4")
  tab = open_on_touch_screen(390, 844, answer[..8])
  expect slip_on(tab, 4, 3, 9.0) == [:chime(:c)] and tab.count(css(".refused")) == 0
  for key in ["escape", "b"] {
    tab.press(key)
    _ = slip_on(tab, 7, 3, 9.0)
    expect drawn_rings(tab) == moved
    tab.press("ctrl+z")
  }

  // This is straight in along the eighth spoke.
  _ = slip_on(tab, 7, 2, 18.0, turn: 5.0 / 12.0)
  expect drawn_rings(tab) == moved and tab.is_visible("Done")
}

test "on any screen, a press that stays within 10 px does just what a still one does"
    with Speaker = Listener {} {
  set_time_limit(4m)
  (width, height) = each((240, 320), (412, 915), (844, 390), (1920, 1080))
  var rng = random.new(width)
  tabs =
    ["still", "slipping"].map(name => open_on_touch_screen(width, height, answer, browser: name))

  // The disc shows as won, is being bent, is being cut, and is being bent short of the hub.
  for keys in ["", "b left", "b left left left left left left", "b"] {
    for tab in tabs { press_keys(tab, keys) }
    for _ in 0..5 {
      beat = max(0, drawn_rings(tabs[0]).size - rng.below(4))
      ring = rng.below(7)
      pixels = if rng.chance(0.5) { 10.0 } else { 10.0 * rng.float() }
      expect slip_on(tabs[1], beat, ring, pixels, turn: rng.float())
        == slip_on(tabs[0], beat, ring, 0.0)
      expect drawn_rings(tabs[1]) == drawn_rings(tabs[0]) and status(tabs[1]) == status(tabs[0])
    }
  }
}

// The largest disc is 1000 px wide, and a tap on it has always been allowed 14.
test "a press that goes any further is a drag" with Speaker = Listener {} {
  set_time_limit(2m)
  (width, height, tap, drag) = each((320, 640, 10.0, 10.5), (1920, 1080, 13.5, 14.5))
  tab = open_on_touch_screen(width, height, [0, 0])
  expect slip_on(tab, 4, 3, tap) == [:chime(:c)] and tab.count(css(".refused")) == 0
  expect slip_on(tab, 4, 3, drag) == [] and status(tab).starts_with("To cut, drag from the end")
}
