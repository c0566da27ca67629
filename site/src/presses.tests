// The second half of a double click, which lands on whatever the first half uncovered.
import test_tabs { BrowserTab, css, open_blank_tab, wait }
import ./helpers { Listener, drawn_rings, ring_by_ring, visit_with }
import ./speaker { Speaker }

with test_tabs, Speaker = Listener {}

// A place in the window, in pixels.
data Pixel { x: F64, y: F64 }

fn middle_of(tab: BrowserTab, target: Str) -> Pixel {
  box = tab.bounding_box(target)
  Pixel { x: box.x + box.width / 2.0, y: box.y + box.height / 2.0 }
}

// Presses whatever is at a place.
fn press_at(tab: BrowserTab, at: Pixel, is_touch: Bool = false) {
  layer = css(if tab.count(css("dialog")) > 0 { "dialog" } else { ".page" })
  box = tab.bounding_box(layer)
  if is_touch {
    tab.finger_down(layer, at.x - box.x, at.y - box.y)
    tab.finger_up()
  } else {
    tab.point_at(layer, at.x - box.x, at.y - box.y)
    tab.pointer_down()
    tab.pointer_up()
  }
}

// Leaves 20 beats on a disc, goes to another, and finds the first one's picture in the cabinet.
fn find_in_cabinet(tab: BrowserTab, key: Str) -> Pixel {
  visit_with(tab, ring_by_ring(20), key: key)
  tab.visit("/?disc=reel-1")
  tab.click("Discs")
  middle = middle_of(tab, css(`a[href="` + "?disc={key}" + `"] > svg`))

  // The very middle of lullaby-3's is over the border between the rim and ring 1.
  Pixel { ..middle, y: middle.y + 2.0 }
}

test "a double click or a double tap on a disc in the cabinet opens it with its whole groove" {
  (key, width, height, is_touch) =
    each(("lullaby-3", 1366, 768, false), ("lullaby-6", 390, 844, true))
  tab = open_blank_tab()
  if is_touch { tab.add_touch_screen() }
  tab.resize(width, height)
  picture = find_in_cabinet(tab, key)
  press_at(tab, picture, is_touch: is_touch)
  wait(each(60ms, 250ms, 400ms))
  press_at(tab, picture, is_touch: is_touch)
  expect tab.address() == "/?disc={key}" and drawn_rings(tab) == ring_by_ring(20)
  tab.reload()
  expect drawn_rings(tab) == ring_by_ring(20)
}

test "after a click in the cabinet, a later click is an ordinary tap, and a key acts at once" {
  tab = open_blank_tab()
  tab.resize(1366, 768)
  picture = find_in_cabinet(tab, "lullaby-3")
  press_at(tab, picture)
  if each(false, true) {
    wait(700ms)
    press_at(tab, picture)
    expect drawn_rings(tab) == ring_by_ring(2)
  } else {
    wait(100ms)
    tab.press("left")
    expect drawn_rings(tab) == ring_by_ring(19)
  }
}
