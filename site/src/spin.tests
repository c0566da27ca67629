// What a spin from the rim plays, how it's judged, and when a spin starts there although a beat is
// picked.
import test_tabs { css, open_tab, wait }
import ./helpers/discs {
  answer, one_wrong_beat, one_wrong_verdict, second_answer, third_lullaby_answer, tune,
}
import ./helpers/hearing { Listener, last_tune, timed_notes }
import ./helpers/saving { open_with, saved_record, won }
import ./helpers/screen { expect_end, rings_true, status, two_voices }
import ./helpers/steps { drag_through, pick_in_score, press_keys, spin_from }
import ./progress { Record }
import ./speaker { Speaker }

with test_tabs, Speaker = Listener {}

test "a spin plays the groove beside the original, and wins only once it's over" {
  tab = open_tab("/")
  expect tab.is_disabled("Spin")
  drag_through(tab, answer)
  tab.set_frame_rate(5)
  tab.click("Spin")
  expect last_tune(:chime, after_ms: 960) == tune and last_tune(:flute, after_ms: 960) == tune
  wait(7s)
  expect status(tab) == two_voices
  wait(2s)
  expect status(tab) == rings_true
}

test "a groove that dives for the hub is heard against the whole tune, and loses" {
  tab = open_tab("/")
  drag_through(tab, [0, 0, 2, 4, 6])
  tab.set_frame_rate(5)
  tab.click("Spin")
  expect last_tune(:chime, after_ms: 960) == "ECG" and last_tune(:flute, after_ms: 960) == tune
  wait(9s)
  expect status(tab)
    == "14 beats are off. On lap 1, beat 3, your groove has G where the tune has D."
}

test "an unfinished groove is heard as far as it goes" {
  tab = open_tab("/")
  drag_through(tab, answer[..3])
  tab.click("Spin")
  expect last_tune(:chime, after_ms: 960) == "ECD" and last_tune(:flute, after_ms: 960) == "ECD"
  wait(2100ms)
  expect status(tab) == "So far it plays the tune. Carry on to the hub."
}

test "a spin that ends while the tab is hidden is judged when it's shown" {
  tab = open_tab("/")
  drag_through(tab, answer)
  tab.click("Spin")
  wait(100ms)
  tab.hide()
  wait(20s)
  tab.show()
  wait(100ms)
  expect status(tab) == rings_true
}

test "with a beat of lap 1 picked, or after Done, a spin starts from the rim" {
  tab = open_with(one_wrong_beat)
  tab.set_frame_rate(25)
  if each(false, true) {
    pick_in_score(tab, "lap 1, beat 12")
  } else {
    pick_in_score(tab, "lap 2, beat 5")
    tab.click("Done")
  }

  tab.click("Spin")
  expect timed_notes(:chime).starts_with("E 960, C 1280, G 1600, G 1920, E 2880,")
  expect_end(tab, 8320ms, two_voices, one_wrong_verdict)
}

test "a new win is played from the rim, though the picked beat is in a lap with no notes" {
  rings = third_lullaby_answer
  tab = open_with(rings, key: "lullaby-3")
  if each(false, true) { tab.click("Play by ear") }
  tab.set_frame_rate(25)
  press_keys(tab, "b s")
  chimes = timed_notes(:chime)
  expect chimes == timed_notes(:flute)
  expect chimes.starts_with("E 960,") and chimes.split(',').list().size == 15
  wait(9919ms)
  expect saved_record(tab, key: "lullaby-3") == Record { draft: rings }
  expect_end(tab, 1ms, two_voices, rings_true)
  expect saved_record(tab, key: "lullaby-3") == won(rings)
}

test "only a winning groove that isn't the saved win spins from the rim, and the beat stays picked" {
  set_time_limit(2m)
  tab = open_with(answer)
  spin_from(tab, "lap 2, beat 5")
  expect_end(tab, 8320ms, two_voices, rings_true)
  expect tab.name_of(css(".beat.picked")).starts_with("lap 2, beat 5:")
  tab.click("Spin")
  expect_end(tab, 4480ms, "From lap 2. {two_voices}", rings_true)

  pick_in_score(tab, "lap 1, beat 6")
  tab.press("down")
  spin_from(tab, "lap 2, beat 5")
  wait(8319ms)
  expect saved_record(tab) == Record { draft: second_answer, winning: answer }
  expect_end(tab, 1ms, two_voices, rings_true)
  expect saved_record(tab) == won(second_answer)

  pick_in_score(tab, "lap 1, beat 3")
  press_keys(tab, "down down")
  spin_from(tab, "lap 2, beat 5")
  expect_end(tab, 4480ms, "From lap 2. {two_voices}", one_wrong_verdict)
  tab.reload()
  tab.click("Discs")
  expect tab.name_of(css("a.solved")) == "Lullaby No. 1, Herons at Dusk, solved without a hint"
}
