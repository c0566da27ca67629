import test_tabs { BrowserTab, css, open_blank_tab, open_tab, wait }
import ./helpers/discs { Dial, PinnedDisc, answer, pinned_discs, rings_from_1, tune }
import ./helpers/hearing { Listener, last_tune }
import ./helpers/saving { begun, open_with, store_save }
import ./helpers/screen { drawn_rings, rings_true, status }
import ./helpers/steps { cut_by_keys, disc, drag_through, pick_in_score, point_to, tap_site }

with test_tabs, Speaker = Listener {}

test "Listen plays the tune, and the score follows it" {
  tab = open_tab("/")
  tab.click("Listen")
  expect last_tune(:flute) == tune and last_tune(:chime) == ""
  wait(1100ms)
  expect tab.name_of(css(".sounding")) == "lap 1, beat 4: tune G, yours not cut"
  wait(6s)
  expect tab.is_visible("Listen") and tab.count(css(".sounding")) == 0
}

test "one lap can be heard by itself, and Stop cuts it short" {
  tab = open_tab("/")
  tab.click("Listen to lap 2")
  expect last_tune(:flute) == "E–DG–EGEDC"
  tab.click("Stop")
  expect Speaker.hush.calls.size == 1 and tab.count(css(".sounding")) == 0
}

test "a spin plays the groove beside the original, and wins only once it's over" {
  tab = open_tab("/")
  expect tab.is_disabled("Spin")
  drag_through(tab, answer)
  tab.set_frame_rate(5)
  tab.click("Spin")
  expect last_tune(:chime, after_ms: 960) == tune and last_tune(:flute, after_ms: 960) == tune
  wait(7s)
  expect status(tab) == "Your groove is the chimes, and the original is the flute beside them."
  wait(2s)
  expect status(tab) == rings_true
}

test "a groove that dives for the hub is heard against the whole tune, and loses" {
  tab = open_tab("/")
  drag_through(tab, [0, 0, 2, 4, 6])
  tab.set_frame_rate(5)
  tab.click("Spin")
  expect last_tune(:chime, after_ms: 960) == "ECG" and last_tune(:flute, after_ms: 960) == tune
  wait(9s)
  expect status(tab)
    == "14 beats are off. On lap 1, beat 3, your groove has G where the tune has D."
}

test "an unfinished groove is heard as far as it goes" {
  tab = open_tab("/")
  drag_through(tab, answer[..3])
  tab.click("Spin")
  expect last_tune(:chime, after_ms: 960) == "ECD" and last_tune(:flute, after_ms: 960) == "ECD"
  wait(2100ms)
  expect status(tab) == "So far it plays the tune. Carry on to the hub."
}

test "a spin that's interrupted falls silent, and gives no verdict" {
  tab = open_tab("/")
  drag_through(tab, answer[..3])
  tab.set_frame_rate(5)
  tab.click("Spin")
  wait(1s)
  tab.click(each("Stop", "Back", "Listen"))
  expect Speaker.hush.calls.size == 1
  wait(3s)
  expect status(tab).starts_with("Next is")
}

test "a spin that ends while the tab is hidden is judged when it's shown" {
  tab = open_tab("/")
  drag_through(tab, answer)
  tab.click("Spin")
  wait(100ms)
  tab.hide()
  wait(20s)
  tab.show()
  wait(100ms)
  expect status(tab) == rings_true
}

test "as a stud sounds, the disc has turned it to the top, and the needle is on it" {
  tab = open_tab("/")
  drag_through(tab, answer[..11])
  tab.click("Spin")

  // This is just after the tenth beat, which is a G on the fourth ring.
  wait(960ms + 9 * 320ms + 35ms)
  expect tab.name_of(css(".sounding")) == "lap 1, beat 10: tune G, yours G"
  stylus = tab.bounding_box(css(".stylus"))
  (x, y) = (stylus.x + stylus.width / 2.0, stylus.y + stylus.height)
  nearest = tab.bounding_boxes(css(".stud:not(.passed) .note-g"))
    .map(stud => (stud.x + stud.width / 2.0 - x).hypot(stud.y + stud.height / 2.0 - y))
  expect nearest.count(distance => distance < 15.0) == 1
  expect not tab.overflows_horizontally(css("html"))
}

test "a hand on the spinning disc stops it, and cuts nothing" {
  tab = open_tab("/")
  drag_through(tab, answer[..3])
  tab.click("Spin")
  expect tab.count(css(".needle")) == 1
  tap_site(tab, 3, 0)
  expect tab.count(css(".needle")) == 0 and drawn_rings(tab) == answer[..3]
}

test "a double click on the spinning disc only stops it" {
  tab = open_tab("/")
  cut_by_keys(tab, answer[..8])
  tab.set_frame_rate(5)
  tab.press("s")
  wait(2s)
  point_to(tab, 1, 0)
  tab.double_click(disc())
  expect tab.count(css(".needle")) == 0 and drawn_rings(tab) == answer[..8]
}

test "however a spin ends, the disc can be cut again just when it has coasted to rest" {
  tab = open_tab("/")
  cut_by_keys(tab, answer[..3])
  tab.set_frame_rate(10)
  tab.press("s")
  wait(1500ms)
  match each("runs out", "hand", "s", "l", "h") {
    "runs out" => while tab.count(css(".needle")) == 1 { wait(50ms) }
    "hand" => tap_site(tab, 3, 0)
    key => tab.press(key)
  }

  // It coasts for 700 ms.
  for pause in [0ms, 600ms] {
    wait(pause)
    tap_site(tab, 3, 0)
    drag_through(tab, [1, 1])
    expect drawn_rings(tab) == answer[..3]
  }

  wait(150ms)
  tap_site(tab, 3, 0)
  expect drawn_rings(tab) == answer[..4]
}

test "a hint that's asked for during a spin stops it, and is shown" {
  tab = open_tab("/")
  drag_through(tab, answer[..3])
  if each(false, true) { tab.click("Hint") }
  tab.click("Spin")
  tab.click("Hint")
  wait(3s)
  expect status(tab) == "You can still win from here. Go to the G on ring 1."
}

// The first disc of a grade, how long its beats are, and a groove that wins it.
data Sample { key: Text, beat_ms: Int, rings: List<Int> }

const samples: List<Sample> = [
  Sample { key: "lullaby-1", beat_ms: 320, rings: answer },
  Sample {
    key: "reel-1",
    beat_ms: 240,
    rings: [
      0, 1, 1, 2, 2, 2, 2, 2, 2, 1, 2, 3, 4, 3, 4, 4, 5, 4, 4, 4, 6, 5, 4, 3, 3, 5, 6, 6, 6, 6, 6,
      7,
    ],
  },
  Sample {
    key: "waltz-1",
    beat_ms: 280,
    rings: [
      0, 0, 0, 0, 0, 0, 0, 0, 1, 2, 3, 4, 3, 4, 4, 5, 5, 5, 5, 5, 5, 6, 6, 5, 7, 6, 6, 7, 7, 7, 7,
      7, 7, 7, 8,
    ],
  },
  Sample {
    key: "carillon-1",
    beat_ms: 250,
    rings: [
      0, 1, 0, 1, 0, 1, 2, 1, 1, 0, 1, 2, 3, 4, 4, 3, 3, 2, 3, 4, 3, 3, 4, 4, 5, 5, 6, 6, 6, 6, 6,
      7, 7, 7, 8, 8, 8, 7, 7, 8, 8, 8, 8, 8, 8, 8, 9,
    ],
  },
]

fn Sample.pinned(self) -> PinnedDisc {
  pinned_discs().first_where(disc => disc.key == @key) else panic("it isn't pinned")
}

fn number_in(tab: BrowserTab, selector: Str, attribute: Str, before: Str, after: Str) -> F64 {
  text = tab.attribute(css(selector), attribute) else ""
  text.strip_prefix(before)?.strip_suffix(after)?.to_float() else panic("no number is in {text}")
}

fn degrees_turned(tab: BrowserTab) -> F64 {
  number_in(tab, ".platter", "style", "rotate: ", "deg;")
}

fn needle_radius(tab: BrowserTab) -> F64 {
  -number_in(tab, ".stylus", "transform", "translate(0 ", ")")
}

// Checks the picture of a spin that's `position` beats past the groove's first.
fn expect_picture(tab: BrowserTab, rings: [Int], dial: Dial, position: F64, laps_skipped: Int = 0) {
  laps = position / F64(dial.spokes) - F64(laps_skipped)
  expect degrees_turned(tab).is_near(-360.0 * laps, 0.01)

  beat = position.floor().to_int_clamped()
  expect tab.name_of(css(".sounding"))
    .starts_with("lap {beat / dial.spokes + 1}, beat {beat % dial.spokes + 1}:")

  // The needle goes from one beat's ring to the next's, and strays from an even pace by under a
  // tenth.
  (from, to) = (dial.radius(rings[beat]), dial.radius(rings[min(beat + 1, rings.size - 1)]))
  needle = needle_radius(tab)
  expect needle.is_near(from + (to - from) * (position - F64(beat)), 0.1 * (to - from).abs() + 0.01)
}

test "a disc of each grade is cut, turns steadily at its own tempo, and is won as the spin ends" {
  set_time_limit(4m)
  sample = each(samples)
  pinned = sample.pinned()
  tab = open_tab("/?disc={sample.key}")
  drag_through(tab, sample.rings, dial: pinned.dial())
  expect drawn_rings(tab, dial: pinned.dial()) == sample.rings

  tab.set_frame_rate(5)
  tab.click("Spin")
  run_up_ms = 3 * sample.beat_ms
  expect last_tune(:chime, after_ms: run_up_ms, beat_ms: sample.beat_ms) == pinned.tune
  expect last_tune(:flute, after_ms: run_up_ms, beat_ms: sample.beat_ms) == pinned.tune
  for now_ms in 200..run_up_ms + sample.rings.size * sample.beat_ms by 200 {
    wait(200ms)
    expect tab.count(css(".won")) == 0
    if now_ms >= run_up_ms {
      expect_picture(
        tab,
        sample.rings,
        pinned.dial(),
        F64(now_ms - run_up_ms) / F64(sample.beat_ms),
      )
    }
  }

  wait(200ms)
  expect tab.texts(css(".advice.won")) == [rings_true]
  tab.reload()
  tab.click("Discs")
  expect tab.name_of(css("a.solved")).ends_with("No. 1, {pinned.title}, solved without a hint")
}

test "from each grade's last lap, the disc turns steadily with the needle in the groove" {
  set_time_limit(2m)
  sample = each(samples)
  dial = sample.pinned().dial()
  laps_skipped = (sample.rings.size - 2) / dial.spokes
  tab = open_with(sample.rings, key: sample.key, has_won: true)
  tab.set_frame_rate(5)
  tab.click("Bend")
  tab.click("Spin")
  first = laps_skipped * dial.spokes
  for now_ms in 200..(3 + sample.rings.size - first) * sample.beat_ms by 200 {
    wait(200ms)
    beats_in = F64(now_ms) / F64(sample.beat_ms) - 3.0
    if beats_in >= 0.0 {
      expect_picture(tab, sample.rings, dial, F64(first) + beats_in, laps_skipped: laps_skipped)
    }
  }

  wait(200ms)
  expect tab.count(css(".advice.won")) == 1
}

test "from a lap, the disc winds back as ever, while the needle comes in from the rim" {
  (from_rim, from_lap) = (open_with(answer, has_won: true), open_tab("/"))
  pick_in_score(from_lap, "lap 2, beat 5")
  for tab in [from_rim, from_lap] {
    tab.set_frame_rate(25)
    tab.click("Spin")
  }

  var radii = List<F64>()
  for _ in 0..6 {
    expect degrees_turned(from_lap).is_near(degrees_turned(from_rim), 0.01)
    expect from_lap.count(css(".sounding, .ripple")) == 0
    radii.push(needle_radius(from_lap).round())
    wait(160ms)
  }

  // The rim has a radius of 428, and the fifth ring, where lap 1 ends and lap 2 begins, of 188.
  expect radii == [428.0, 391.0, 308.0, 226.0, 188.0, 188.0]
  expect degrees_turned(from_lap) == 0.0 and needle_radius(from_lap) == 188.0
  expect from_lap.name_of(css(".sounding")).starts_with("lap 2, beat 1:")
}

test "from a lap, no earlier beat ripples or is lit, even while the picture waits for the sound" {
  lag_ms = each(0, 400)

  // The last three beats of lap 1 are studs.
  tab = open_with(rings_from_1("1 1 1 1 1 1 2 3 4 3 3 3 / 5 6 5 6"))
  tab.set_frame_rate(5)
  tab.click("Bend")
  Speaker.lag_ms.answer_next(u32(lag_ms))
  tab.click("Spin")
  for _ in 0..1000 + lag_ms by 200 {
    expect tab.count(css(".sounding, .ripple")) == 0
    wait(200ms)
  }

  expect tab.count(css(".ripple")) == 1 and tab.count(css(".ripple.note-e")) == 1
  expect tab.name_of(css(".sounding")).starts_with("lap 2, beat 1:")
}

test "Listen plays each grade's tune at its own tempo, and the score keeps time" {
  sample = each(samples)
  pinned = sample.pinned()
  tab = open_tab("/?disc={sample.key}")
  tab.set_frame_rate(5)
  tab.press("l")
  expect last_tune(:flute, beat_ms: sample.beat_ms) == pinned.tune
  wait(5s)
  expect tab.name_of(css(".sounding"))
    .starts_with("lap 2, beat {5000 / sample.beat_ms - pinned.dial().spokes + 1}:")
}

test "a winning groove isn't recorded if its spin is cut short, even on the last beat" {
  tab = open_tab("/")
  cut_by_keys(tab, answer)
  tab.set_frame_rate(2)
  tab.press("s")
  wait(8s)
  expect tab.name_of(css(".sounding")).starts_with("lap 2, beat 11:")
  match each("stop", "cut it again", "reload", "change disc") {
    "stop" => tab.press("s")
    "cut it again" => for key in ["left", "ctrl+z"] { tab.press(key) }
    "reload" => tab.reload()
    else => {
      tab.click("Discs")
      tab.click(css(`a[href="?disc=lullaby-2"]`))
    }
  }

  wait(2s)
  tab.click("Discs")
  expect tab.name_of(css(`li > a[href="?disc=lullaby-1"]`))
    == "Lullaby No. 1, Herons at Dusk, begun"
}

// All that moves or lights up as the music plays.
fn picture(tab: BrowserTab) -> List<Text?> {
  parts = [
    (".platter", "style"),
    (".stylus", "transform"),
    (".sounding", "aria-label"),
    (".cue.next", "transform"),
  ]
  var seen = parts.map(((selector, name)) => if tab.count(css(selector)) > 0 {
    tab.attribute(css(selector), name)
  } else {
    none
  })

  for selector in [".ripple", ".wrong", ".won"] { seen.push("{tab.count(css(selector))}") }
  seen.push(status(tab))
  seen
}

test "any lag holds the whole picture back by just that much, and none of the sound" {
  set_time_limit(2m)
  dive: List<Int> = [0, 0, 2, 4, 6]
  (button, rings) =
    each(("Listen", dive), ("Listen to lap 2", dive), ("Spin", dive), ("Spin", answer))
  frames_behind = each(1, 3)
  (prompt, late) = (open_blank_tab(browser: "prompt"), open_blank_tab(browser: "late"))
  for tab in [prompt, late] {
    store_save(tab, [("lullaby-1", begun(rings))], is_by_ear: true)
    tab.visit("/")
    tab.set_frame_rate(2)
  }

  // Until the sound arrives, no beat is lit, and the needle waits at the rim of an unturned disc.
  at_rest = picture(prompt)
  prompt.click(button)
  var due = List.filled(frames_behind, if button == "Spin" { picture(prompt) } else { at_rest })
  Speaker.lag_ms.answer_next(u32(500 * frames_behind))
  late.click(button)
  for frame in 0..18 + frames_behind {
    due.push(picture(prompt))
    expect picture(late) == due[frame]

    // Both tabs have asked for the same sounds by now, and that includes a win's flourish.
    for pair in Speaker.play.calls.map(call => call.args.cues).chunks(2) {
      expect pair.size == 2 and pair[0] == pair[1]
    }

    wait(500ms)
  }

  expect Speaker.play.calls.size == if rings == answer { 4 } else { 2 }
}

test "Stop acts at once, before the picture has started or while the verdict waits" {
  tab = open_tab("/")
  cut_by_keys(tab, answer)
  tab.set_frame_rate(5)
  Speaker.lag_ms.answer_next(1000)
  tab.click("Spin")
  wait(each(200ms, 9s))
  tab.click("Stop")
  expect Speaker.hush.calls.size == 1 and tab.count(css(".needle")) == 0
  wait(10s)
  expect status(tab) == "The groove has reached the hub. Spin the disc to hear it."
}
