// How the disc turns and the needle follows the groove, during a spin.
import test_tabs { BrowserTab, css, open_tab, wait }
import ./helpers/discs { Dial, answer, rings_from_1, samples }
import ./helpers/hearing { Listener, last_tune }
import ./helpers/saving { open_with }
import ./helpers/screen { drawn_rings, rings_true }
import ./helpers/steps { drag_through, pick_in_score }
import ./speaker { Speaker }

with test_tabs, Speaker = Listener {}

fn number_in(tab: BrowserTab, selector: Str, attribute: Str, before: Str, after: Str) -> F64 {
  text = tab.attribute(css(selector), attribute) else ""
  text.strip_prefix(before)?.strip_suffix(after)?.to_float() else panic("no number is in {text}")
}

fn degrees_turned(tab: BrowserTab) -> F64 {
  number_in(tab, ".platter", "style", "rotate: ", "deg;")
}

fn needle_radius(tab: BrowserTab) -> F64 {
  -number_in(tab, ".stylus", "transform", "translate(0 ", ")")
}

// Checks the picture of a spin that's `position` beats past the groove's first.
fn expect_picture(tab: BrowserTab, rings: [Int], dial: Dial, position: F64, laps_skipped: Int = 0) {
  laps = position / F64(dial.spokes) - F64(laps_skipped)
  expect degrees_turned(tab).is_near(-360.0 * laps, 0.01)

  beat = position.floor().to_int_clamped()
  expect tab.name_of(css(".sounding"))
    .starts_with("lap {beat / dial.spokes + 1}, beat {beat % dial.spokes + 1}:")

  // The needle goes from one beat's ring to the next's, and strays from an even pace by under a
  // tenth.
  (from, to) = (dial.radius(rings[beat]), dial.radius(rings[min(beat + 1, rings.size - 1)]))
  needle = needle_radius(tab)
  expect needle.is_near(from + (to - from) * (position - F64(beat)), 0.1 * (to - from).abs() + 0.01)
}

test "as a stud sounds, the disc has turned it to the top, and the needle is on it" {
  tab = open_tab("/")
  drag_through(tab, answer[..11])
  tab.click("Spin")

  // This is just after the tenth beat, which is a G on the fourth ring.
  wait(960ms + 9 * 320ms + 35ms)
  expect tab.name_of(css(".sounding")) == "lap 1, beat 10: tune G, yours G"
  stylus = tab.bounding_box(css(".stylus"))
  (x, y) = (stylus.x + stylus.width / 2.0, stylus.y + stylus.height)
  nearest = tab.bounding_boxes(css(".stud:not(.passed) .note-g"))
    .map(stud => (stud.x + stud.width / 2.0 - x).hypot(stud.y + stud.height / 2.0 - y))
  expect nearest.count(distance => distance < 15.0) == 1
  expect not tab.overflows_horizontally(css("html"))
}

test "a disc of each grade is cut, turns steadily at its own tempo, and is won as the spin ends" {
  set_time_limit(4m)
  sample = each(samples)
  pinned = sample.pinned()
  tab = open_tab("/?disc={sample.key}")
  drag_through(tab, sample.rings, dial: pinned.dial())
  expect drawn_rings(tab, dial: pinned.dial()) == sample.rings

  tab.set_frame_rate(5)
  tab.click("Spin")
  run_up_ms = 3 * sample.beat_ms
  expect last_tune(:chime, after_ms: run_up_ms, beat_ms: sample.beat_ms) == pinned.tune
  expect last_tune(:flute, after_ms: run_up_ms, beat_ms: sample.beat_ms) == pinned.tune
  for now_ms in 200..run_up_ms + sample.rings.size * sample.beat_ms by 200 {
    wait(200ms)
    expect tab.count(css(".won")) == 0
    if now_ms >= run_up_ms {
      expect_picture(
        tab,
        sample.rings,
        pinned.dial(),
        F64(now_ms - run_up_ms) / F64(sample.beat_ms),
      )
    }
  }

  wait(200ms)
  expect tab.texts(css(".advice.won")) == [rings_true]
  tab.reload()
  tab.click("Discs")
  expect tab.name_of(css("a.solved")).ends_with("No. 1, {pinned.title}, solved without a hint")
}

test "from each grade's last lap, the disc turns steadily with the needle in the groove" {
  set_time_limit(2m)
  sample = each(samples)
  dial = sample.pinned().dial()
  laps_skipped = (sample.rings.size - 2) / dial.spokes
  tab = open_with(sample.rings, key: sample.key, has_won: true)
  tab.set_frame_rate(5)
  tab.click("Bend")
  tab.click("Spin")
  first = laps_skipped * dial.spokes
  for now_ms in 200..(3 + sample.rings.size - first) * sample.beat_ms by 200 {
    wait(200ms)
    beats_in = F64(now_ms) / F64(sample.beat_ms) - 3.0
    if beats_in >= 0.0 {
      expect_picture(tab, sample.rings, dial, F64(first) + beats_in, laps_skipped: laps_skipped)
    }
  }

  wait(200ms)
  expect tab.count(css(".advice.won")) == 1
}

test "from a lap, the disc winds back as it does from the rim, while the needle comes in" {
  (from_rim, from_lap) = (open_with(answer, has_won: true), open_tab("/"))
  pick_in_score(from_lap, "lap 2, beat 5")
  for tab in [from_rim, from_lap] {
    tab.set_frame_rate(25)
    tab.click("Spin")
  }

  var radii = List<F64>()
  for _ in 0..6 {
    expect degrees_turned(from_lap).is_near(degrees_turned(from_rim), 0.01)
    expect from_lap.count(css(".sounding, .ripple")) == 0
    radii.push(needle_radius(from_lap).round())
    wait(160ms)
  }

  // The rim has a radius of 428, and the fifth ring, where lap 1 ends and lap 2 begins, of 188.
  expect radii == [428.0, 391.0, 308.0, 226.0, 188.0, 188.0]
  expect degrees_turned(from_lap) == 0.0 and needle_radius(from_lap) == 188.0
  expect from_lap.name_of(css(".sounding")).starts_with("lap 2, beat 1:")
}

test "from a lap, no earlier beat ripples or is lit, even while the picture waits for the sound" {
  lag_ms = each(0, 400)

  // The last three beats of lap 1 are studs.
  tab = open_with(rings_from_1("1 1 1 1 1 1 2 3 4 3 3 3 / 5 6 5 6"))
  tab.set_frame_rate(5)
  tab.click("Bend")
  Speaker.lag_ms.answer_next(u32(lag_ms))
  tab.click("Spin")
  for _ in 0..1000 + lag_ms by 200 {
    expect tab.count(css(".sounding, .ripple")) == 0
    wait(200ms)
  }

  expect tab.count(css(".ripple")) == 1 and tab.count(css(".ripple.note-e")) == 1
  expect tab.name_of(css(".sounding")).starts_with("lap 2, beat 1:")
}
