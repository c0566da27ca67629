// A finger that moves a little before it lifts, which is still a tap.
import math { tau }
import random
import test_tabs { BrowserTab, css, open_blank_tab }
import ./helpers/discs { answer, place, rings_from_1 }
import ./helpers/hearing { Listener, sounds_since }
import ./helpers/saving { begun, store_save, won }
import ./helpers/screen { drawn_rings, status }
import ./helpers/steps { disc, press_keys }
import ./speaker { Sound, Speaker }

with test_tabs, Speaker = Listener {}

// The first lullaby's answer shows as won.
fn open_on_touch_screen(width: Int, height: Int, rings: [Int], browser: Str = "tab") -> BrowserTab {
  tab = open_blank_tab(browser: browser)
  tab.add_touch_screen()
  tab.resize(width, height)
  store_save(tab, [("lullaby-1", if rings == answer { won(rings) } else { begun(rings) })])
  tab.visit("/?disc=lullaby-1")
  tab
}

// Touches a site, and slips so many pixels before lifting, at a share of a turn from straight down.
// It gives what sounded.
fn slip_on(tab: BrowserTab, beat: Int, ring: Int, pixels: F64, turn: F64 = 0.0) -> List<Sound> {
  earlier = Speaker.play.calls.size
  (x, y) = place(F64(beat), ring)
  slip = pixels * 1000.0 / tab.bounding_box(disc()).width
  tab.finger_down(disc(), x, y)
  if pixels > 0.0 {
    tab.finger_move(disc(), x + slip * (turn * tau).sin(), y + slip * (turn * tau).cos())
  }

  tab.finger_up()
  sounds_since(earlier)
}

test "on a phone, a tap that slips only sounds a stud of a disc that shows as won" {
  set_time_limit(2m)
  (width, height) = each((390, 844), (320, 640))
  tab = open_on_touch_screen(width, height, answer)
  for pixels in [6.0, 9.0] {
    for eighth in 0..8 {
      expect slip_on(tab, 1, 0, pixels, turn: F64(eighth) / 8.0) == [:chime(:c)]
      expect drawn_rings(tab) == answer and tab.count(css(".turntable.won")) == 1
    }
  }
}

test "on a phone, a tap that slips sounds a far stud, or moves the last beat, and a drag bends it" {
  set_time_limit(2m)
  moved = rings_from_1("1 1 1 1 1 1 2 4")
  tab = open_on_touch_screen(390, 844, answer[..8])
  expect slip_on(tab, 4, 3, 9.0) == [:chime(:c)] and tab.count(css(".refused")) == 0
  for key in ["escape", "b"] {
    tab.press(key)
    _ = slip_on(tab, 7, 3, 9.0)
    expect drawn_rings(tab) == moved
    tab.press("ctrl+z")
  }

  // This is straight in along the eighth spoke.
  _ = slip_on(tab, 7, 2, 18.0, turn: 5.0 / 12.0)
  expect drawn_rings(tab) == moved and tab.is_visible("Done")
}

test "on any screen, a press that stays within 10 px does just what a still one does" {
  set_time_limit(4m)
  (width, height) = each((240, 320), (412, 915), (844, 390), (1920, 1080))
  var rng = random.new(width)
  tabs =
    ["still", "slipping"].map(name => open_on_touch_screen(width, height, answer, browser: name))

  // The disc shows as won, is being bent, is being cut, and is being bent short of the hub.
  for keys in ["", "b left", "b left left left left left left", "b"] {
    for tab in tabs { press_keys(tab, keys) }
    for _ in 0..5 {
      beat = max(0, drawn_rings(tabs[0]).size - rng.below(4))
      ring = rng.below(7)
      pixels = if rng.chance(0.5) { 10.0 } else { 10.0 * rng.float() }
      expect slip_on(tabs[1], beat, ring, pixels, turn: rng.float())
        == slip_on(tabs[0], beat, ring, 0.0)
      expect drawn_rings(tabs[1]) == drawn_rings(tabs[0]) and status(tabs[1]) == status(tabs[0])
    }
  }
}

// The largest disc is 1000 px wide, and a tap on it is allowed 14.
test "a press that goes any further is a drag" {
  set_time_limit(2m)
  (width, height, tap, drag) = each((320, 640, 10.0, 10.5), (1920, 1080, 13.5, 14.5))
  tab = open_on_touch_screen(width, height, [0, 0])
  expect slip_on(tab, 4, 3, tap) == [:chime(:c)] and tab.count(css(".refused")) == 0
  expect slip_on(tab, 4, 3, drag) == [] and status(tab).starts_with("To cut, drag from the end")
}
