import test_tabs { css, open_tab }
import ./helpers { answer, drag_through, letters, spin_through, status, tap_site, tune }

with test_tabs

test "the score shows the tune, and the bezel shows the lap to come" {
  tab = open_tab("/")
  expect letters(tab, ".wanted") == tune + "––"
  expect letters(tab, ".cue") == "ECDG––ECDG–"
  drag_through(tab, answer[..4])
  expect letters(tab, ".cue") == "––ECDG––E–D"
  expect tab.attribute(css(".cue.next"), "transform") == "translate(407.9 235.5)"
  expect tab.name_of(css(".beat.next")) == "lap 1, beat 5: tune a rest, yours not cut"
}

test "the score and the advice follow a groove that's right" {
  tab = open_tab("/")
  drag_through(tab, answer[..13])
  expect letters(tab, ".played") == "ECDG––ECDG––E" and tab.count(css(".wrong")) == 0
  expect status(tab) == "Next is a rest, on lap 2, beat 2. Slip between the studs."
  for beat in 13..15 { tap_site(tab, beat, answer[beat]) }
  expect status(tab) == "Next is G, on lap 2, beat 4."
  for beat in 15..22 { tap_site(tab, beat, answer[beat]) }
  expect status(tab) == "The tune is over. Run in to the hub without touching another stud."
  tap_site(tab, 22, 6)
  expect status(tab) == "The groove has reached the hub. Spin the disc to hear it."
}

test "a wrong beat is marked and named" {
  tab = open_tab("/")
  drag_through(tab, [0, 0, 0, 1, 0])
  expect tab.name_of(css(".wrong")) == "lap 1, beat 4: tune G, yours a rest"
  expect status(tab) == "On lap 1, beat 4, your groove has a rest where the tune has G."
}

test "a tap that's refused says why, until the groove changes" {
  tab = open_tab("/")
  tap_site(tab, 0, 3)
  expect status(tab) == "That’s too far to swerve. The cutter moves two rings a beat at most."
  tap_site(tab, 0, 0)
  expect status(tab) == "Next is C, on lap 1, beat 2."
}

test "by ear, only the rhythm shows, and a mistake takes a spin to find" {
  tab = open_tab("/")
  tab.click("Play by ear")
  tab.reload()
  expect letters(tab, ".wanted") == "????––????––?–??–?????––"
  expect letters(tab, ".cue") == "????––????–" and tab.count(css(".cue .note-e")) == 0
  drag_through(tab, [0, 0, 2])
  expect tab.count(css(".wrong")) == 0 and status(tab) == "Next is a note, on lap 1, beat 4."
  spin_through(tab)
  expect tab.name_of(css(".wrong")) == "lap 1, beat 3: tune a note, yours G"
  expect status(tab)
    == "1 beat is off. On lap 1, beat 3, your groove has G where the tune has another note."
}

test "a win by ear reveals the tune" {
  tab = open_tab("/")
  tab.click("Play by ear")
  drag_through(tab, answer)
  spin_through(tab)
  expect letters(tab, ".wanted") == tune + "––"
}

test "a stud that's touched after the tune is over gets a lap of the score to itself" {
  tab = open_tab("/")
  drag_through(tab, answer[..22] + [5, 5, 5])
  expect tab.count(css(".lap")) == 2 and tab.count(css(".wrong")) == 2
  tab.click("Clear")
  drag_through(tab, [0, 0, 0, 0, 0, 0, 0, 0, 0, 0, 0, 0, 1, 1, 1, 1, 1, 1, 1, 1, 1, 1, 1, 1, 2])
  expect letters(tab, ".lap:nth-child(3) .played") == "C"
}
