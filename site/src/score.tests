import test_tabs { css, open_tab }
import ./helpers/discs { answer, rings_from_1, tune }
import ./helpers/hearing { Listener }
import ./helpers/saving { open_with }
import ./helpers/screen { letters, marks_from_1, status }
import ./helpers/steps { drag_through, pick_in_score, press_keys, spin_through, tap_site }
import ./speaker { Speaker }

with test_tabs

test "the score shows the tune, and the bezel shows the lap to come" {
  tab = open_tab("/")
  expect letters(tab, ".wanted") == tune + "––"
  expect letters(tab, ".cue") == "ECDG––ECDG–"
  drag_through(tab, answer[..4])
  expect letters(tab, ".cue") == "––ECDG––E–D"
  expect tab.attribute(css(".cue.next"), "transform") == "translate(407.9 235.5)"
  expect tab.name_of(css(".beat.next")) == "lap 1, beat 5: tune a rest, yours not cut"
}

test "the score and the advice follow a groove that's right" {
  tab = open_tab("/")
  drag_through(tab, answer[..13])
  expect letters(tab, ".played") == "ECDG––ECDG––E" and tab.count(css(".wrong")) == 0
  expect status(tab) == "Next is a rest, on lap 2, beat 2. Slip between the studs."
  for beat in 13..15 { tap_site(tab, beat, answer[beat]) }
  expect status(tab) == "Next is G, on lap 2, beat 4."
  for beat in 15..22 { tap_site(tab, beat, answer[beat]) }
  expect status(tab) == "The tune is over. Run in to the hub without touching another stud."
  tap_site(tab, 22, 6)
  expect status(tab) == "The groove has reached the hub. Spin the disc to hear it."
}

test "a wrong beat is marked and named" {
  tab = open_tab("/")
  drag_through(tab, [0, 0, 0, 1, 0])
  expect tab.name_of(css(".wrong")) == "lap 1, beat 4: tune G, yours a rest"
  expect status(tab) == "On lap 1, beat 4, your groove has a rest where the tune has G."
}

test "by ear, only the rhythm shows, and a mistake takes a spin to find" {
  tab = open_tab("/")
  tab.click("Play by ear")
  tab.reload()
  expect letters(tab, ".wanted") == "????––????––?–??–?????––"
  expect letters(tab, ".cue") == "????––????–" and tab.count(css(".cue .note-e")) == 0
  drag_through(tab, [0, 0, 2])
  expect tab.count(css(".wrong")) == 0 and status(tab) == "Next is a note, on lap 1, beat 4."
  spin_through(tab)
  expect tab.name_of(css(".wrong")) == "lap 1, beat 3: tune a note, yours G"
  expect status(tab)
    == "1 beat is off. On lap 1, beat 3, your groove has G where the tune has another note."
}

test "a win by ear reveals the tune" {
  tab = open_tab("/")
  tab.click("Play by ear")
  drag_through(tab, answer)
  spin_through(tab)
  expect letters(tab, ".wanted") == tune + "––"
}

test "a stud that's touched after the tune is over gets a lap of the score to itself" {
  tab = open_tab("/")
  drag_through(tab, answer[..22] + [5, 5, 5])
  expect tab.count(css(".lap")) == 2 and tab.count(css(".wrong")) == 2
  tab.click("Clear")
  drag_through(tab, [0, 0, 0, 0, 0, 0, 0, 0, 0, 0, 0, 0, 1, 1, 1, 1, 1, 1, 1, 1, 1, 1, 1, 1, 2])
  expect letters(tab, ".lap:nth-child(3) .played") == "C"
}

test "any cut beat can be picked in the score, but not the hub's" {
  tab = open_with(rings_from_1("2 4 6 hub"))
  expect tab.count(css(".beat:enabled")) == 3
  expect tab.is_disabled("lap 1, beat 4: tune G, yours a rest")
}

test "the score marks a bend, and by ear it still keeps quiet about mistakes"
    with Speaker = Listener {} {
  is_by_ear = each(false, true)
  tab = open_with(answer)
  if is_by_ear { tab.click("Play by ear") }
  pick_in_score(tab, "lap 1, beat 3")
  press_keys(tab, "down down")
  expect status(tab) == "Bending lap 1, beat 3, at the G on ring 3."
  expect marks_from_1(tab, "opening") == [(3, 1), (3, 2), (3, 3), (3, 4), (3, 5)]
  expect tab.name_of(css(".beat.picked"))
    == "lap 1, beat 3: tune {if is_by_ear { "a note" } else { "D" }}, yours G"
  expect tab.count(css(".wrong")) == if is_by_ear { 0 } else { 1 }
  expect tab.count(css(".wrong:not(.picked)")) == 0

  // Pressing the picked beat again doesn't forget what has given way to it.
  tab.press("down")
  pick_in_score(tab, "lap 1, beat 3")
  expect tab.count(css(".beat.gave-way")) == 2
  for beat in [2, 4] {
    expect tab.name_of(css(".lap:first-child > :nth-child({beat + 1}).gave-way"))
      .starts_with("lap 1, beat {beat}:")
  }
}

test "a silent lap after the tune is in the score while bending, so that it can be marked" {
  tab = open_with(answer[..10] + [1, 1, 2, 1, 1, 1, 2, 1, 3, 3, 5, 4, 4, 4, 3])
  expect tab.count(css(".lap")) == 2
  tab.click("Bend")
  expect tab.name_of(css(".beat.picked")) == "lap 3, beat 1: tune a rest, yours a rest"
}

test "a beat's notes fill it, whether or not it can be pressed" {
  tab = open_with([0])
  for chip in [".beat:enabled .played .chip", ".beat.next .wanted .chip"] {
    expect tab.bounding_box(css(chip)).width == 24.0
  }
}
