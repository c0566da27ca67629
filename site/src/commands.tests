import test_tabs { css, open_tab }
import ./helpers/discs { answer }
import ./helpers/hearing { Listener }
import ./helpers/screen { drawn_rings, rings_true, status }
import ./helpers/steps { cut_by_keys, point_to, spin_through, start_dragging }
import ./speaker { Speaker }

with test_tabs

test "a disc can be won with the keyboard alone" {
  tab = open_tab("/")
  cut_by_keys(tab, answer)
  expect drawn_rings(tab) == answer
  spin_through(tab)
  expect status(tab) == rings_true
}

test "the aim stops at the cutter's reach, and is read out" {
  tab = open_tab("/")
  for _ in 0..4 { tab.press("down") }
  expect tab.texts(css(".aim")) == ["Aiming at the gap on ring 2."]
  tab.press("up")
  expect tab.texts(css(".aim")) == ["Aiming at the E on ring 1."]
  tab.press("right")
  tab.press("right")
  tab.press("left")
  expect drawn_rings(tab) == [0]
  tab.press("ctrl+z")
  expect drawn_rings(tab) == [0, 0]
}

test "keys that have nothing to act on do nothing" {
  tab = open_tab("/")
  tab.press(each("left", "s", "b", "escape", "ctrl+z", "ctrl+shift+z"))
  expect drawn_rings(tab) == [] and tab.is_disabled("Undo") and tab.count(css(".needle")) == 0
}

test "Undo in the middle of a drag takes back the drag, and ends it" {
  tab = open_tab("/")
  start_dragging(tab, [0, 1])
  tab.press("ctrl+z")
  point_to(tab, 0, 0)
  point_to(tab, 1, 0)
  tab.pointer_up()
  expect drawn_rings(tab) == []
  tab.click("Redo")
  expect drawn_rings(tab) == [0, 1]
}

test "a spin goes on if its key is held down a little too long" {
  tab = open_tab("/")
  tab.press("right")
  tab.key_down("s")
  tab.key_repeat("s")
  tab.key_up("s")
  expect tab.count(css(".needle")) == 1
}

// Every command has a row, so a new one has to say what holding its key does.
table presses_for_one_repeat(id: Action) -> Int {
  :listen or :spin or :bend => 1
  :aim_out or :aim_in or :cut or :step_back or :stop_bending or :hint or :undo or :redo => 2
}

test "a key that's held repeats a step, but starts or stops the music or bending only once"
    with Speaker = Listener {} {
  command = each(commands)
  (held, pressed) = (open_tab("/", browser: "held"), open_tab("/", browser: "pressed"))
  for tab in [held, pressed] {
    for key in ["down", "right", "right", "right", "right", "ctrl+z", "ctrl+z"] { tab.press(key) }
  }

  chord = command.keys.replace("mod", "ctrl")
  keys = chord.split('+').list()
  for key in keys { held.key_down(key) }
  held.key_repeat(keys[keys.size - 1])
  for _, key in reverse keys { held.key_up(key) }
  for _ in 0..presses_for_one_repeat(command.id) { pressed.press(chord) }
  expect held.screen() == pressed.screen()
}
