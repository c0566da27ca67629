import test_tabs { css, open_tab, wait }
import ./helpers/discs { answer }
import ./helpers/hearing { Listener }
import ./helpers/screen { drawn_rings, status }
import ./helpers/steps { cut_by_keys, drag_through, spin_through, tap_site }
import ./speaker { Speaker }

with test_tabs

test "a hint points to the next beat, until that's cut" {
  tab = open_tab("/")
  drag_through(tab, answer[..3])
  tab.click("Hint")
  expect status(tab) == "You can still win from here. Go to the G on ring 1."
  expect tab.attribute(css(".pointer"), "transform") == "translate(380.0 -0.0)"
  tap_site(tab, 3, 0)
  expect tab.count(css(".pointer")) == 0
}

test "a hint finds where a groove that sounds right went wrong, and offers to go back" {
  tab = open_tab("/")

  // The twelfth beat is a rest, as it should be, but the E after it is then three rings away.
  drag_through(tab, answer[..10] + [1, 1, 2])
  tab.click("Hint")
  expect status(tab) == "There’s no way to win once lap 1, beat 12 goes to the gap on ring 2."
  tab.click("Go back there")
  expect drawn_rings(tab) == answer[..10] + [1]
}

test "after the tune, a hint leads to the hub and then to a spin" {
  tab = open_tab("/")
  drag_through(tab, answer[..22])
  tab.click("Hint")
  expect status(tab) == "You can still win from here. Go to the hub."
  tap_site(tab, 22, 6)
  tab.click("Hint")
  expect status(tab) == "There’s nothing left to cut. Spin the disc."
}

test "a hint on a groove that already wins stops its spin, and is free" with Speaker = Listener {} {
  tab = open_tab("/")
  cut_by_keys(tab, answer)
  tab.set_frame_rate(2)
  tab.press("s")
  wait(1s)
  tab.press("h")
  expect tab.count(css(".needle")) == 0 and Speaker.hush.calls.size == 1
  expect status(tab) == "There’s nothing left to cut. Spin the disc."
  spin_through(tab)
  tab.click("Discs")
  expect tab.name_of(css("a.solved")) == "Lullaby No. 1, Herons at Dusk, solved without a hint"
}

test "a hint that's asked for during a spin stops it, and is shown" with Speaker = Listener {} {
  tab = open_tab("/")
  drag_through(tab, answer[..3])
  if each(false, true) { tab.click("Hint") }
  tab.click("Spin")
  tab.click("Hint")
  wait(3s)
  expect status(tab) == "You can still win from here. Go to the G on ring 1."
}

test "a hint in one tab costs the star of a win in another" {
  set_time_limit(2m)
  (one, other) = (open_tab("/"), open_tab("/"))
  cut_by_keys(one, answer[..22])
  other.press("h")
  one.press("down")
  one.press("right")
  spin_through(one)
  other.click("Discs")
  expect other.name_of(css("a.solved")) == "Lullaby No. 1, Herons at Dusk, solved"
}

test "a reload doesn't wipe out a hint" {
  tab = open_tab("/")
  tab.press("h")
  tab.reload()
  cut_by_keys(tab, answer)
  spin_through(tab)
  tab.click("Discs")
  expect tab.name_of(css("a.solved")) == "Lullaby No. 1, Herons at Dusk, solved"
}
