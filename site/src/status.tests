import test_tabs { css, open_tab }
import ./helpers { answer, drag_through, drawn_rings, status, tap_site }

with test_tabs

test "a hint points to the next beat, until that's cut" {
  tab = open_tab("/")
  drag_through(tab, answer[..3])
  tab.click("Hint")
  expect status(tab) == "You can still win from here. Go to the G on ring 1."
  expect tab.attribute(css(".pointer"), "transform") == "translate(380.0 -0.0)"
  tap_site(tab, 3, 0)
  expect tab.count(css(".pointer")) == 0
}

test "a hint finds where a groove that sounds right went wrong, and offers to go back" {
  tab = open_tab("/")

  // The twelfth beat is a rest, as it should be, but the E after it is then three rings away.
  drag_through(tab, answer[..10] + [1, 1, 2])
  tab.click("Hint")
  expect status(tab) == "There’s no way to win once lap 1, beat 12 goes to the gap on ring 2."
  tab.click("Go back there")
  expect drawn_rings(tab) == answer[..10] + [1]
}

test "after the tune, a hint leads to the hub and then to a spin" {
  tab = open_tab("/")
  drag_through(tab, answer[..22])
  tab.click("Hint")
  expect status(tab) == "You can still win from here. Go to the hub."
  tap_site(tab, 22, 6)
  tab.click("Hint")
  expect status(tab) == "There’s nothing left to cut. Spin the disc."
}

test "the advice says when the next note is out of reach, but not by ear" {
  tab = open_tab("/")
  drag_through(tab, answer[..10] + [1, 1])
  expect status(tab)
    == "The tune needs E on lap 2, beat 1, and the cutter can’t reach one. Go back, and try another way."
  tab.click("Play by ear")
  expect status(tab) == "Next is a note, on lap 2, beat 1."
}
