// Spinning from the picked beat's lap. playback.tests has the disc and the needle, and the
// spins that start from the rim.
import test_tabs { BrowserTab, css, open_tab, wait }
import ./helpers/discs { answer, ring_by_ring, rings_from_1, second_answer, third_lullaby_answer }
import ./helpers/hearing { Listener, timed_notes }
import ./helpers/saving { begun, open_with, saved_record, store_save, won }
import ./helpers/screen { drawn_rings, rings_true, status }
import ./helpers/steps { pick_in_score, press_keys, tap_site }
import ./progress { Record }
import ./speaker { Speaker }

with test_tabs, Speaker = Listener {}

// On the first lullaby, this is wrong only on lap 1, beat 3.
const one_slip = "1 1 3 1 1 1 2 3 4 4 4 5 / 5 6 5 6 5 5 5 5 5 6 hub"
const slip_verdict = "1 beat is off. On lap 1, beat 3, your groove has G where the tune has D."
const second_lap = "E 960, D 1600, G 1920, E 2560, G 2880, E 3200, D 3520, C 3840"
const two_voices = "Your groove is the chimes, and the original is the flute beside them."

// Checks that a spin has just so long left to run.
fn expect_end(tab: BrowserTab, left: Duration, advice: Str, verdict: Str) {
  wait(left - 1ms)
  expect status(tab) == advice
  wait(1ms)
  expect status(tab) == verdict and tab.count(css(".needle")) == 0
}

fn spin_from(tab: BrowserTab, beat_name: Str, frame_rate: Int = 25) {
  tab.set_frame_rate(frame_rate)
  pick_in_score(tab, beat_name)
  tab.click("Spin")
}

test "a spin starts at the picked beat's lap, judges the whole groove, and leaves the beat picked" {
  (lag_ms, length) = each((u32(0), 4480ms), (u32(200), 4680ms))
  tab = open_with(rings_from_1(one_slip))
  Speaker.lag_ms.answer_next(lag_ms)
  spin_from(tab, "lap 2, beat 5")
  expect status(tab) == "From lap 2. {two_voices}"
  expect_end(tab, length, "From lap 2. {two_voices}", slip_verdict)
  expect timed_notes(:chime) == second_lap and timed_notes(:flute) == second_lap
  expect tab.name_of(css(".beat.picked")).starts_with("lap 2, beat 5:")
}

test "with a beat of lap 1 picked, or after Done, a spin starts from the rim" {
  tab = open_with(rings_from_1(one_slip))
  tab.set_frame_rate(25)
  if each(false, true) {
    pick_in_score(tab, "lap 1, beat 12")
  } else {
    pick_in_score(tab, "lap 2, beat 5")
    tab.click("Done")
  }

  tab.click("Spin")
  expect timed_notes(:chime).starts_with("E 960, C 1280, G 1600, G 1920, E 2880,")
  expect_end(tab, 8320ms, two_voices, slip_verdict)
}

test "from a lap, an unfinished groove is heard as far as it goes" {
  tab = open_with(rings_from_1("1 1 1 1 1 1 2 3 4 4 4 5 / 5 6 5 6"))
  tab.set_frame_rate(25)
  press_keys(tab, "b s")
  expect timed_notes(:chime) == "E 960, D 1600, G 1920"
    and timed_notes(:flute) == "E 960, D 1600, G 1920"
  expect_end(
    tab,
    2240ms,
    "From lap 2. {two_voices}",
    "So far it plays the tune. Carry on to the hub.",
  )
}

test "from a lap, a groove that dives for the hub is heard against the rest of the tune" {
  tab = open_with(rings_from_1("1 1 1 1 1 1 2 3 4 4 4 5 / 5 6 hub"))
  spin_from(tab, "lap 2, beat 1")
  expect timed_notes(:chime) == "E 960" and timed_notes(:flute) == second_lap
  verdict = "7 beats are off. On lap 2, beat 3, your groove has a rest where the tune has D."
  expect_end(tab, 4160ms, "From lap 2. {two_voices}", verdict)
}

test "a carillon's fourth lap is heard at its own tempo" {
  tab = open_with(ring_by_ring(40), key: "carillon-2")
  spin_from(tab, "lap 4, beat 2", frame_rate: 20)
  expect timed_notes(:chime) == "F 750, G 1000"
    and timed_notes(:flute) == "E 750, C 1000, D 1250, F 1500"
  verdict = "24 beats are off. On lap 1, beat 1, your groove has C where the tune has E."
  expect_end(tab, 1750ms, "From lap 4. {two_voices}", verdict)
}

test "in a lap after the tune is over, the flute is silent" {
  tab = open_with(ring_by_ring(27))
  tab.set_frame_rate(25)
  tab.click("Bend")
  tab.click("Spin")
  expect timed_notes(:chime) == "C 960, G 1600" and timed_notes(:flute) == ""
  verdict = "17 beats are off. On lap 1, beat 7, your groove has a rest where the tune has E."
  expect_end(tab, 1920ms, "From lap 3. {two_voices}", verdict)
}

test "by ear, a wrong beat is marked as it's reached, and an earlier lap's waits for the verdict" {
  tab = open_with(rings_from_1("1 1 3 1 1 1 2 3 4 4 4 5 / 5 6 5 6 6 5 5 5 5 6 hub"))
  tab.click("Play by ear")
  spin_from(tab, "lap 2, beat 1")
  wait(2000ms)
  expect tab.count(css(".wrong")) == 0
  for pause in [500ms, 1979ms] {
    wait(pause)
    expect tab.count(css(".wrong")) == 1
      and tab.name_of(css(".wrong")).starts_with("lap 2, beat 5:")
  }

  wait(1ms)
  expect tab.count(css(".wrong")) == 2
  expect tab.name_of(css(".lap:first-child .wrong")).starts_with("lap 1, beat 3:")
  expect tab.name_of(css(".lap:last-child .wrong")).starts_with("lap 2, beat 5:")
}

test "another pick, or Done, doesn't alter a spin that's under way" {
  tab = open_with(rings_from_1(one_slip))
  spin_from(tab, "lap 2, beat 5")
  wait(2s)
  pick_in_score(tab, "lap 1, beat 1")
  expect status(tab) == "From lap 2. {two_voices}"
  tab.click("Done")
  expect_end(tab, 2480ms, "From lap 2. {two_voices}", slip_verdict)
  expect timed_notes(:chime) == second_lap
    and timed_notes(:flute) == second_lap
    and Speaker.hush.calls.size == 0
}

test "a bend ends a spin from a lap, with no verdict" {
  tab = open_with(rings_from_1(one_slip))
  spin_from(tab, "lap 2, beat 5")
  wait(2s)
  tab.press("up")
  expect drawn_rings(tab)[16] == 3 and Speaker.hush.calls.size == 1
  wait(10s)
  expect status(tab) == "Bending lap 2, beat 5, at the C on ring 4."
  tab.click("Done")
  expect status(tab) == "On lap 1, beat 3, your groove has G where the tune has D."
}

test "a new win is played from the rim, though the picked beat is in a lap with no notes" {
  rings = third_lullaby_answer
  tab = open_with(rings, key: "lullaby-3")
  if each(false, true) { tab.click("Play by ear") }
  tab.set_frame_rate(25)
  press_keys(tab, "b s")
  chimes = timed_notes(:chime)
  expect chimes == timed_notes(:flute)
  expect chimes.starts_with("E 960,") and chimes.split(',').list().size == 15
  wait(9919ms)
  expect saved_record(tab, key: "lullaby-3") == Record { draft: rings }
  expect_end(tab, 1ms, two_voices, rings_true)
  expect saved_record(tab, key: "lullaby-3") == won(rings)
}

test "only a winning groove that isn't the saved win spins from the rim, and the beat stays picked" {
  set_time_limit(2m)
  tab = open_with(answer)
  spin_from(tab, "lap 2, beat 5")
  expect_end(tab, 8320ms, two_voices, rings_true)
  expect tab.name_of(css(".beat.picked")).starts_with("lap 2, beat 5:")
  tab.click("Spin")
  expect_end(tab, 4480ms, "From lap 2. {two_voices}", rings_true)

  pick_in_score(tab, "lap 1, beat 6")
  tab.press("down")
  spin_from(tab, "lap 2, beat 5")
  wait(8319ms)
  expect saved_record(tab) == Record { draft: second_answer, winning: answer }
  expect_end(tab, 1ms, two_voices, rings_true)
  expect saved_record(tab) == won(second_answer)

  pick_in_score(tab, "lap 1, beat 3")
  press_keys(tab, "down down")
  spin_from(tab, "lap 2, beat 5")
  expect_end(tab, 4480ms, "From lap 2. {two_voices}", slip_verdict)
  tab.reload()
  tab.click("Discs")
  expect tab.name_of(css("a.solved")) == "Lullaby No. 1, Herons at Dusk, solved without a hint"
}

test "a spin from a lap saves no win, even if the saved one is erased while it runs" {
  tab = open_with(answer, has_won: true)
  spin_from(tab, "lap 2, beat 5", frame_rate: 5)
  store_save(tab, [("lullaby-1", begun(answer))])
  expect status(tab) == "From lap 2. {two_voices}"
  wait(5s)
  expect status(tab) == rings_true and saved_record(tab) == Record { draft: answer }
}

test "whatever stops another spin stops one with a beat picked, which then has no verdict" {
  set_time_limit(2m)
  (rings, last_moment) = each((rings_from_1(one_slip), 4400ms), (answer, 8200ms))
  (tab, other) = (open_with(rings), open_tab("/"))
  spin_from(tab, "lap 2, beat 5", frame_rate: 5)
  wait(last_moment)
  match each("Stop", "Listen", "Listen to lap 1", "Hint", "Back", "hand", "other tab") {
    "hand" => tap_site(tab, 3, 0)
    "other tab" => other.click("Back")
    button => tab.click(button)
  }

  expect Speaker.hush.calls.size == 1 and tab.count(css(".needle")) == 0
  wait(2s)
  expect status(tab) != slip_verdict and status(tab) != rings_true
  tab.click("Discs")
  expect tab.name_of(css("a[aria-current]")) == "Lullaby No. 1, Herons at Dusk, begun"
}

test "Listen and the laps' play buttons take no notice of the picked beat" {
  (button, opening) = each(
    ("Listen", "E 0, C 320,"),
    ("Listen to lap 1", "E 0, C 320,"),
    ("Listen to lap 2", "E 0, D 640,"),
  )
  tab = open_with(answer)
  pick_in_score(tab, "lap 2, beat 5")
  tab.click(button)
  expect timed_notes(:chime) == "" and timed_notes(:flute).starts_with(opening)
}
