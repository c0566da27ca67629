import test_tabs { css, open_tab }
import ./helpers {
  answer, cut_by_keys, disc, drag_through, drawn_rings, place, point_to, spin_through,
  start_dragging, tap_site,
}

with test_tabs

test "a drag draws the groove, and is one step to undo" {
  tab = open_tab("/")
  expect tab.is_disabled("Undo") and tab.is_disabled("Back") and tab.is_disabled("Clear")
  drag_through(tab, [1, 0, 2, 3])
  expect drawn_rings(tab) == [1, 0, 2, 3]
  tab.click("Undo")
  expect drawn_rings(tab) == [] and tab.is_disabled("Undo")
  tab.click("Redo")
  tab.click("Back")
  expect drawn_rings(tab) == [1, 0, 2]
  tab.click("Clear")
  expect drawn_rings(tab) == []
  tab.click("Undo")
  expect drawn_rings(tab) == [1, 0, 2]
}

test "taps draw the groove, and the marks show where it can go next" {
  tab = open_tab("/")
  expect tab.count(css(".opening")) == 2
  tap_site(tab, 0, 1)
  expect tab.count(css(".opening")) == 4
  tap_site(tab, 1, 3)
  expect drawn_rings(tab) == [1, 3] and tab.count(css(".opening")) == 5
  point_to(tab, 2, 4)
  expect tab.attribute(css(".opening.aimed"), "transform") == "translate(162.8 -94.0)"
}

test "a drag still edits a disc that shows as won" {
  tab = open_tab("/")
  cut_by_keys(tab, answer)
  spin_through(tab)
  point_to(tab, 1, 0)
  tab.pointer_down()
  point_to(tab, 2, 1)
  tab.pointer_up()
  expect drawn_rings(tab) == [0, 0, 1] and tab.is_visible("Restore win")
}

test "a pointer that isn't down cuts nothing" {
  tab = open_tab("/")
  drag_through(tab, [1])
  point_to(tab, 1, 1)
  point_to(tab, 2, 1)
  expect drawn_rings(tab) == [1]
}

test "a touch that's interrupted keeps what it cut, and a second finger is ignored" {
  tab = open_tab("/")
  (start_x, start_y) = place(-1.0, 0)
  (other_x, other_y) = place(1.0, 3)
  (end_x, end_y) = place(0.8, 0)
  tab.finger_down(disc(), start_x, start_y)
  tab.finger_move(disc(), end_x, end_y)
  tab.finger_down(disc(), other_x, other_y, finger: 2)
  tab.finger_up(finger: 2)
  tab.cancel_touch()

  // The finger went in a straight line, which dips to the second ring on the way.
  expect drawn_rings(tab) == [1]
  tap_site(tab, 1, 2)
  expect drawn_rings(tab) == [1, 2]
  tab.click("Undo")
  tab.click("Undo")
  expect drawn_rings(tab) == [] and tab.is_disabled("Undo")
}

test "a drag that goes out and comes back leaves nothing to undo" {
  tab = open_tab("/")
  start_dragging(tab, [0, 1])
  point_to(tab, 0, 0)
  point_to(tab, -1, -1)
  tab.pointer_up()
  expect drawn_rings(tab) == [] and tab.is_disabled("Undo")
}

test "the room that's used up is shaded, from a lap behind the cutter out to the rim" {
  tab = open_tab("/")
  drag_through(tab, answer[..16])
  shade = (tab.attribute(css(".used-room"), "d") else "").replace("-0.0", "0.0")

  // It runs from the first ring to the sixth, both at three o'clock, and goes back along the rim.
  expect shade.starts_with("M380.0 0.0L") and shade.ends_with("L428.0 0.0Z")
  expect shade.contains("L140.0 0.0L428.0 0.0L")
}
