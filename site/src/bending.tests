// Bending on the page, by keys and buttons. bend.tests has the rule itself.
import test_tabs { css, open_tab, wait }
import ./helpers/discs { answer, rings_from_1 }
import ./helpers/hearing { Listener, sounds_since }
import ./helpers/saving { begun, open_with, store_save }
import ./helpers/screen { drawn_rings, rings_true, status }
import ./helpers/steps { pick_in_score, press_keys, spin_through }
import ./speaker { Cue, Speaker }

with test_tabs, Speaker = Listener {}

test "Bend picks the last beat short of the hub, and Left and Right stop at the ends" {
  expect open_tab("/").is_disabled("Bend")
  tab = open_with(answer)
  tab.click("Bend")
  for keys in ["", "right", "left right"] {
    press_keys(tab, keys)
    expect status(tab) == "Bending lap 2, beat 10, at the C on ring 6."
  }

  press_keys(tab, "left ".repeat(22))
  expect status(tab) == "Bending lap 1, beat 1, at the E on ring 1."
  expect drawn_rings(tab) == answer and tab.is_disabled("Undo") and sounds_since(0) == []
}

test "each key that bends sounds once and is a step to undo, and moving back puts the rest back" {
  tab = open_with(answer)
  press_keys(tab, "b" + " left".repeat(19) + " down down down")
  expect status(tab) == "Bending lap 1, beat 3, at the gap on ring 4. 2 other beats gave way."

  // Neither a refusal nor a Redo that has nothing to do starts the bend afresh.
  press_keys(tab, "down down ctrl+shift+z")
  expect status(tab) == "There’s no room to bend it that far."
  press_keys(tab, "up up up up")
  expect drawn_rings(tab) == answer
  expect sounds_since(0)
    == [:scratch, :chime(:g), :scratch, :chime(:d), :scratch, :chime(:g), :scratch, :chime(:d)]
  press_keys(tab, "ctrl+z ".repeat(7))
  expect drawn_rings(tab) == [0, 0, 1] + answer[3..]
  tab.click("Undo")
  expect drawn_rings(tab) == answer and tab.is_disabled("Undo") and tab.is_visible("Done")
}

test "another pick, an Undo or a Redo starts a bend afresh, but a key at the end doesn't" {
  (keys, ring_before) =
    each(("right", 0), ("left right", 2), ("up ctrl+z", 2), ("ctrl+z ctrl+shift+z", 2))
  tab = open_with([0, 0, 0])
  press_keys(tab, "b down down down")
  expect status(tab) == "Bending lap 1, beat 3, at the gap on ring 4. 1 other beat gave way."
  press_keys(tab, "down {keys} up up up up")
  expect drawn_rings(tab) == [0, ring_before, 0]
}

test "bending ends when it's asked to, and when the groove's length or the disc changes" {
  tab = open_with(answer[..4])
  press_keys(tab, "right b up")
  expect status(tab) == "There’s no room to bend it that far."
  match each("Done", "Back", "Clear", "Undo", "b", "escape", "reload", "another disc") {
    "reload" => tab.reload()
    "another disc" => {
      tab.click("Discs")
      tab.click(css(`a[href="?disc=lullaby-2"]`))
    }
    "b" => tab.press("b")
    "escape" => tab.press("escape")
    label => tab.click(label)
  }

  expect tab.is_visible("Bend") and not tab.is_visible("Done")
  expect not status(tab).lower_ascii().contains("bend")
}

test "a hint or a fresh verdict replaces the advice on bending, until the next pick or move" {
  (key, advice) = each(
    ("right", "Bending lap 1, beat 3, at the D on ring 1."),
    ("down", "Bending lap 1, beat 2, at the gap on ring 2."),
  )
  tab = open_with(answer[..3])
  press_keys(tab, "b left h")
  expect status(tab) == "You can still win from here. Go to the G on ring 1."
  if each(false, true) {
    spin_through(tab)
    expect status(tab) == "So far it plays the tune. Carry on to the hub."
  }

  tab.press(key)
  expect status(tab) == advice
}

test "Restore win ends bending, though the groove's length stays" {
  tab = open_with(answer)
  spin_through(tab)
  press_keys(tab, "b up")
  tab.click("Restore win")
  expect tab.is_visible("Bend") and status(tab) == rings_true
}

test "an Undo that puts the picked beat in the hub picks the beat before" {
  tab = open_with(rings_from_1("2 4 6 hub"))

  // Another tab's change is a step to undo, and this one keeps the length.
  store_save(tab, [("lullaby-1", begun([1, 3, 5, 5]))])
  press_keys(tab, "b ctrl+z")
  expect drawn_rings(tab) == rings_from_1("2 4 6 hub")
  expect status(tab) == "Bending lap 1, beat 3, at the gap on ring 6."
}

test "a pick lets a spin go on, but a bend ends it, is saved, and ends bending in another tab" {
  (tab, other) = (open_with(answer), open_tab("/"))
  for either in [tab, other] { either.click("Bend") }
  tab.set_frame_rate(2)
  press_keys(tab, "s left")
  wait(1s)
  expect tab.count(css(".needle")) == 1 and other.is_visible("Done")
  tab.press("down")
  expect tab.count(css(".needle")) == 0
  wait(10s)
  expect status(tab) == "Bending lap 2, beat 9, at the gap on ring 6."
  tab.reload()
  for either in [other, tab] {
    expect drawn_rings(either) == answer[..20] + [5, 5, 6] and either.is_visible("Bend")
  }
}

test "a dead end is mended by bending its cause, and the disc still gets its star" {
  tab = open_with(rings_from_1("1 1 1 1 1 1 2 3 5 4 4 5 / 5 6 5 6 5 5 5 5"))
  pick_in_score(tab, "lap 1, beat 9")
  tab.press("up")
  expect Speaker.play.calls.map(call => call.args.cues) == [[Cue { sound: :chime(:d) }]]
  expect drawn_rings(tab) == answer[..20]
    and status(tab) == "Bending lap 1, beat 9, at the D on ring 4."
  tab.click("Done")
  press_keys(tab, "right down right down right")
  spin_through(tab)
  tab.click("Discs")
  expect tab.name_of(css("a.solved")) == "Lullaby No. 1, Herons at Dusk, solved without a hint"
}
