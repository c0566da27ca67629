// Cutting a spin short, wherever it started from.
import test_tabs { css, open_tab, wait }
import ./helpers/discs { answer, one_wrong_beat, one_wrong_verdict }
import ./helpers/hearing { Listener }
import ./helpers/saving { open_with }
import ./helpers/screen { drawn_rings, rings_true, status }
import ./helpers/steps { cut_by_keys, disc, drag_through, point_to, spin_from, tap_site }
import ./speaker { Speaker }

with test_tabs, Speaker = Listener {}

test "a spin that's interrupted falls silent, and gives no verdict" {
  tab = open_tab("/")
  drag_through(tab, answer[..3])
  tab.set_frame_rate(5)
  tab.click("Spin")
  wait(1s)
  tab.click(each("Stop", "Back", "Listen"))
  expect Speaker.hush.calls.size == 1
  wait(3s)
  expect status(tab).starts_with("Next is")
}

test "a hand on the spinning disc stops it, and cuts nothing" {
  tab = open_tab("/")
  drag_through(tab, answer[..3])
  tab.click("Spin")
  expect tab.count(css(".needle")) == 1
  tap_site(tab, 3, 0)
  expect tab.count(css(".needle")) == 0 and drawn_rings(tab) == answer[..3]
}

test "a double click on the spinning disc only stops it" {
  tab = open_tab("/")
  cut_by_keys(tab, answer[..8])
  tab.set_frame_rate(5)
  tab.press("s")
  wait(2s)
  point_to(tab, 1, 0)
  tab.double_click(disc())
  expect tab.count(css(".needle")) == 0 and drawn_rings(tab) == answer[..8]
}

test "however a spin ends, the disc can be cut again just when it has coasted to rest" {
  tab = open_tab("/")
  cut_by_keys(tab, answer[..3])
  tab.set_frame_rate(10)
  tab.press("s")
  wait(1500ms)
  match each("runs out", "hand", "s", "l", "h") {
    "runs out" => while tab.count(css(".needle")) == 1 { wait(50ms) }
    "hand" => tap_site(tab, 3, 0)
    key => tab.press(key)
  }

  // It coasts for 700 ms.
  for pause in [0ms, 600ms] {
    wait(pause)
    tap_site(tab, 3, 0)
    drag_through(tab, [1, 1])
    expect drawn_rings(tab) == answer[..3]
  }

  wait(150ms)
  tap_site(tab, 3, 0)
  expect drawn_rings(tab) == answer[..4]
}

test "a winning groove isn't recorded if its spin is cut short, even on the last beat" {
  tab = open_tab("/")
  cut_by_keys(tab, answer)
  tab.set_frame_rate(2)
  tab.press("s")
  wait(8s)
  expect tab.name_of(css(".sounding")).starts_with("lap 2, beat 11:")
  match each("stop", "cut it again", "reload", "change disc") {
    "stop" => tab.press("s")
    "cut it again" => for key in ["left", "ctrl+z"] { tab.press(key) }
    "reload" => tab.reload()
    else => {
      tab.click("Discs")
      tab.click(css(`a[href="?disc=lullaby-2"]`))
    }
  }

  wait(2s)
  tab.click("Discs")
  expect tab.name_of(css(`li > a[href="?disc=lullaby-1"]`))
    == "Lullaby No. 1, Herons at Dusk, begun"
}

test "Stop acts at once, before the picture has started or while the verdict waits" {
  tab = open_tab("/")
  cut_by_keys(tab, answer)
  tab.set_frame_rate(5)
  Speaker.lag_ms.answer_next(1000)
  tab.click("Spin")
  wait(each(200ms, 9s))
  tab.click("Stop")
  expect Speaker.hush.calls.size == 1 and tab.count(css(".needle")) == 0
  wait(10s)
  expect status(tab) == "The groove has reached the hub. Spin the disc to hear it."
}

test "a bend ends a spin from a lap, with no verdict" {
  tab = open_with(one_wrong_beat)
  spin_from(tab, "lap 2, beat 5")
  wait(2s)
  tab.press("up")
  expect drawn_rings(tab)[16] == 3 and Speaker.hush.calls.size == 1
  wait(10s)
  expect status(tab) == "Bending lap 2, beat 5, at the C on ring 4."
  tab.click("Done")
  expect status(tab) == "On lap 1, beat 3, your groove has G where the tune has D."
}

test "whatever stops another spin stops one with a beat picked, which then has no verdict" {
  set_time_limit(2m)
  (rings, last_moment) = each((one_wrong_beat, 4400ms), (answer, 8200ms))
  (tab, other) = (open_with(rings), open_tab("/"))
  spin_from(tab, "lap 2, beat 5", frame_rate: 5)
  wait(last_moment)
  match each("Stop", "Listen", "Listen to lap 1", "Hint", "Back", "hand", "other tab") {
    "hand" => tap_site(tab, 3, 0)
    "other tab" => other.click("Back")
    button => tab.click(button)
  }

  expect Speaker.hush.calls.size == 1 and tab.count(css(".needle")) == 0
  wait(2s)
  expect status(tab) != one_wrong_verdict and status(tab) != rings_true
  tab.click("Discs")
  expect tab.name_of(css("a[aria-current]")) == "Lullaby No. 1, Herons at Dusk, begun"
}
