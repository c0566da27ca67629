// What a spin from a later lap plays, and how it's judged.
import test_tabs { css, wait }
import ./helpers/discs { answer, one_wrong_beat, one_wrong_verdict, ring_by_ring, rings_from_1 }
import ./helpers/hearing { Listener, timed_notes }
import ./helpers/saving { begun, open_with, saved_record, store_save }
import ./helpers/screen { expect_end, rings_true, status, two_voices }
import ./helpers/steps { pick_in_score, press_keys, spin_from }
import ./progress { Record }
import ./speaker { Speaker }

with test_tabs, Speaker = Listener {}

const second_lap = "E 960, D 1600, G 1920, E 2560, G 2880, E 3200, D 3520, C 3840"

test "a spin starts at the picked beat's lap, judges the whole groove, and leaves the beat picked" {
  (lag_ms, length) = each((u32(0), 4480ms), (u32(200), 4680ms))
  tab = open_with(one_wrong_beat)
  Speaker.lag_ms.answer_next(lag_ms)
  spin_from(tab, "lap 2, beat 5")
  expect status(tab) == "From lap 2. {two_voices}"
  expect_end(tab, length, "From lap 2. {two_voices}", one_wrong_verdict)
  expect timed_notes(:chime) == second_lap and timed_notes(:flute) == second_lap
  expect tab.name_of(css(".beat.picked")).starts_with("lap 2, beat 5:")
}

test "from a lap, an unfinished groove is heard as far as it goes" {
  tab = open_with(rings_from_1("1 1 1 1 1 1 2 3 4 4 4 5 / 5 6 5 6"))
  tab.set_frame_rate(25)
  press_keys(tab, "b s")
  expect timed_notes(:chime) == "E 960, D 1600, G 1920"
    and timed_notes(:flute) == "E 960, D 1600, G 1920"
  expect_end(
    tab,
    2240ms,
    "From lap 2. {two_voices}",
    "So far it plays the tune. Carry on to the hub.",
  )
}

test "from a lap, a groove that dives for the hub is heard against the rest of the tune" {
  tab = open_with(rings_from_1("1 1 1 1 1 1 2 3 4 4 4 5 / 5 6 hub"))
  spin_from(tab, "lap 2, beat 1")
  expect timed_notes(:chime) == "E 960" and timed_notes(:flute) == second_lap
  verdict = "7 beats are off. On lap 2, beat 3, your groove has a rest where the tune has D."
  expect_end(tab, 4160ms, "From lap 2. {two_voices}", verdict)
}

test "a carillon's fourth lap is heard at its own tempo" {
  tab = open_with(ring_by_ring(40), key: "carillon-2")
  spin_from(tab, "lap 4, beat 2", frame_rate: 20)
  expect timed_notes(:chime) == "F 750, G 1000"
    and timed_notes(:flute) == "E 750, C 1000, D 1250, F 1500"
  verdict = "24 beats are off. On lap 1, beat 1, your groove has C where the tune has E."
  expect_end(tab, 1750ms, "From lap 4. {two_voices}", verdict)
}

test "in a lap after the tune is over, the flute is silent" {
  tab = open_with(ring_by_ring(27))
  tab.set_frame_rate(25)
  tab.click("Bend")
  tab.click("Spin")
  expect timed_notes(:chime) == "C 960, G 1600" and timed_notes(:flute) == ""
  verdict = "17 beats are off. On lap 1, beat 7, your groove has a rest where the tune has E."
  expect_end(tab, 1920ms, "From lap 3. {two_voices}", verdict)
}

test "by ear, a wrong beat is marked as it's reached, and an earlier lap's waits for the verdict" {
  tab = open_with(rings_from_1("1 1 3 1 1 1 2 3 4 4 4 5 / 5 6 5 6 6 5 5 5 5 6 hub"))
  tab.click("Play by ear")
  spin_from(tab, "lap 2, beat 1")
  wait(2000ms)
  expect tab.count(css(".wrong")) == 0
  for pause in [500ms, 1979ms] {
    wait(pause)
    expect tab.count(css(".wrong")) == 1
      and tab.name_of(css(".wrong")).starts_with("lap 2, beat 5:")
  }

  wait(1ms)
  expect tab.count(css(".wrong")) == 2
  expect tab.name_of(css(".lap:first-child .wrong")).starts_with("lap 1, beat 3:")
  expect tab.name_of(css(".lap:last-child .wrong")).starts_with("lap 2, beat 5:")
}

test "another pick, or Done, doesn't alter a spin that's under way" {
  tab = open_with(one_wrong_beat)
  spin_from(tab, "lap 2, beat 5")
  wait(2s)
  pick_in_score(tab, "lap 1, beat 1")
  expect status(tab) == "From lap 2. {two_voices}"
  tab.click("Done")
  expect_end(tab, 2480ms, "From lap 2. {two_voices}", one_wrong_verdict)
  expect timed_notes(:chime) == second_lap
    and timed_notes(:flute) == second_lap
    and Speaker.hush.calls.size == 0
}

test "a spin from a lap saves no win, even if the saved one is erased while it runs" {
  tab = open_with(answer, has_won: true)
  spin_from(tab, "lap 2, beat 5", frame_rate: 5)
  store_save(tab, [("lullaby-1", begun(answer))])
  expect status(tab) == "From lap 2. {two_voices}"
  wait(5s)
  expect status(tab) == rings_true and saved_record(tab) == Record { draft: answer }
}
