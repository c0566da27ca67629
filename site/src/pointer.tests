// Dragging, hovering and other presses on the disc that aren't taps.
import test_tabs { css, open_tab }
import ./helpers/discs { answer, place, rings_from_1 }
import ./helpers/hearing { Listener }
import ./helpers/saving { open_with }
import ./helpers/screen { drawn_rings, letters, status }
import ./helpers/steps {
  cut_by_keys, disc, drag_along, drag_through, point_to, spin_through, start_dragging, tap_site,
}
import ./speaker { Speaker }

with test_tabs

test "a drag draws the groove, and is one step to undo" {
  tab = open_tab("/")
  expect tab.is_disabled("Undo") and tab.is_disabled("Back") and tab.is_disabled("Clear")
  drag_through(tab, [1, 0, 2, 3])
  expect drawn_rings(tab) == [1, 0, 2, 3]
  tab.click("Undo")
  expect drawn_rings(tab) == [] and tab.is_disabled("Undo")
  tab.click("Redo")
  tab.click("Back")
  expect drawn_rings(tab) == [1, 0, 2]
  tab.click("Clear")
  expect drawn_rings(tab) == []
  tab.click("Undo")
  expect drawn_rings(tab) == [1, 0, 2]
}

test "a drag still edits a disc that shows as won" {
  tab = open_tab("/")
  cut_by_keys(tab, answer)
  spin_through(tab)
  point_to(tab, 1, 0)
  tab.pointer_down()
  point_to(tab, 2, 1)
  tab.pointer_up()
  expect drawn_rings(tab) == [0, 0, 1] and tab.is_visible("Restore win")
}

test "a pointer that isn't down cuts nothing" {
  tab = open_tab("/")
  drag_through(tab, [1])
  point_to(tab, 1, 1)
  point_to(tab, 2, 1)
  expect drawn_rings(tab) == [1]
}

test "a right click on the disc sounds nothing, changes nothing and lets a spin go on"
    with Speaker = Listener {} {
  tab = open_with(answer[..8])
  point_to(tab, 1, 0)
  tab.right_click(disc())
  expect Speaker.play.calls.size == 0 and drawn_rings(tab) == answer[..8]
  tab.press("s")
  point_to(tab, 1, 0)
  tab.right_click(disc())
  expect tab.count(css(".needle")) == 1 and Speaker.hush.calls.size == 0
  expect Speaker.play.calls.size == 1 and drawn_rings(tab) == answer[..8]
}

test "a mouse that hovers takes aim, until it leaves the disc" with Speaker = Listener {} {
  tab = open_with(answer[..8])
  point_to(tab, 8, 3)
  expect letters(tab, ".aim[role=status]") == "Aiming at the D on ring 4."
  tab.hover("Listen")
  expect letters(tab, ".aim[role=status]") == ""
  tab.press("right")
  expect drawn_rings(tab) == answer[..8] + [2]
}

test "a touch that's interrupted keeps what it cut, and a second finger is ignored" {
  tab = open_tab("/")
  (start_x, start_y) = place(-1.0, 0)
  (other_x, other_y) = place(1.0, 3)
  (end_x, end_y) = place(0.8, 0)
  tab.finger_down(disc(), start_x, start_y)
  tab.finger_move(disc(), end_x, end_y)
  tab.finger_down(disc(), other_x, other_y, finger: 2)
  tab.finger_up(finger: 2)
  tab.cancel_touch()

  // The finger went in a straight line, which dips to the second ring on the way.
  expect drawn_rings(tab) == [1]
  tap_site(tab, 1, 2)
  expect drawn_rings(tab) == [1, 2]
  tab.click("Undo")
  tab.click("Undo")
  expect drawn_rings(tab) == [] and tab.is_disabled("Undo")
}

test "a drag that goes out and comes back leaves nothing to undo" {
  tab = open_tab("/")
  start_dragging(tab, [0, 1])
  point_to(tab, 0, 0)
  point_to(tab, -1, -1)
  tab.pointer_up()
  expect drawn_rings(tab) == [] and tab.is_disabled("Undo")
}

test "a drag bends a beat as far as it can go, and is one step to undo" {
  dragged = rings_from_1("1 3 5 3 1 1 2 3 4 4 4 5 / 5 6 6 6 5 5 5 5 5 6 hub")
  tab = open_with(answer)
  tab.click("Bend")
  drag_along(tab, 2, [0, 1, 2, 3, 4, 5, 6, 7])
  expect drawn_rings(tab) == dragged
  expect status(tab) == "Bending lap 1, beat 3, at the D on ring 5. 3 other beats gave way."
  tab.press("down")
  expect drawn_rings(tab) == dragged and status(tab) == "There’s no room to bend it that far."
  tab.press("up")
  expect drawn_rings(tab) == rings_from_1("1 2 4 2 1 1 2 3 4 4 4 5") + answer[12..]
  for _ in 0..3 { tab.press("up") }
  expect drawn_rings(tab) == answer
  for _ in 0..4 { tab.click("Undo") }
  expect drawn_rings(tab) == dragged
  tab.click("Undo")
  expect drawn_rings(tab) == answer and tab.is_disabled("Undo")
}

test "a drag sounds each new place once, and a second drag back puts the other beats back"
    with Speaker = Listener {} {
  tab = open_with(answer)
  tab.click("Bend")
  drag_along(tab, 2, [0, 2, 4, 5])
  drag_along(tab, 2, [4, -1])
  expect drawn_rings(tab) == answer
  expect Speaker.play.calls.map(call => call.args.cues.map(cue => cue.sound))
    == [[:chime(:g)], [:chime(:d)], [:chime(:d)]]
}

test "a key or another tab's change ends a drag that's bending, which stays as a step to undo" {
  (tab, other) = (open_with([0, 0, 0]), open_tab("/"))
  tab.click("Bend")
  point_to(tab, 2, 0)
  tab.pointer_down()
  point_to(tab, 2, 1)
  key = each("left", "escape", none)
  if key is some(name) { tab.press(name) } else { other.press("right") }
  point_to(tab, 2, 3)
  point_to(tab, 3, 3)
  tab.pointer_up()
  if key is none { tab.click("Undo") }
  expect drawn_rings(tab) == [0, 0, 1]
  tab.click("Undo")
  expect drawn_rings(tab) == [0, 0, 0] and tab.is_disabled("Undo")
}
