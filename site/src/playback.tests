// Listen, and how the picture of Listen or a spin waits for the sound.
import test_tabs { BrowserTab, css, open_blank_tab, open_tab, wait }
import ./helpers/discs { answer, samples, tune }
import ./helpers/hearing { Listener, last_tune, timed_notes }
import ./helpers/saving { begun, open_with, store_save }
import ./helpers/screen { status }
import ./helpers/steps { pick_in_score }

with test_tabs, Speaker = Listener {}

test "Listen plays the tune, and the score follows it" {
  tab = open_tab("/")
  tab.click("Listen")
  expect last_tune(:flute) == tune and last_tune(:chime) == ""
  wait(1100ms)
  expect tab.name_of(css(".sounding")) == "lap 1, beat 4: tune G, yours not cut"
  wait(6s)
  expect tab.is_visible("Listen") and tab.count(css(".sounding")) == 0
}

test "one lap can be heard by itself, and Stop cuts it short" {
  tab = open_tab("/")
  tab.click("Listen to lap 2")
  expect last_tune(:flute) == "E–DG–EGEDC"
  tab.click("Stop")
  expect Speaker.hush.calls.size == 1 and tab.count(css(".sounding")) == 0
}

test "Listen plays each grade's tune at its own tempo, and the score keeps time" {
  sample = each(samples)
  pinned = sample.pinned()
  tab = open_tab("/?disc={sample.key}")
  tab.set_frame_rate(5)
  tab.press("l")
  expect last_tune(:flute, beat_ms: sample.beat_ms) == pinned.tune
  wait(5s)
  expect tab.name_of(css(".sounding"))
    .starts_with("lap 2, beat {5000 / sample.beat_ms - pinned.dial().spokes + 1}:")
}

test "Listen and the laps' play buttons take no notice of the picked beat" {
  (button, opening) = each(
    ("Listen", "E 0, C 320,"),
    ("Listen to lap 1", "E 0, C 320,"),
    ("Listen to lap 2", "E 0, D 640,"),
  )
  tab = open_with(answer)
  pick_in_score(tab, "lap 2, beat 5")
  tab.click(button)
  expect timed_notes(:chime) == "" and timed_notes(:flute).starts_with(opening)
}

// All that moves or lights up as the music plays.
fn picture(tab: BrowserTab) -> List<Text?> {
  parts = [
    (".platter", "style"),
    (".stylus", "transform"),
    (".sounding", "aria-label"),
    (".cue.next", "transform"),
  ]
  var seen = parts.map(((selector, name)) => if tab.count(css(selector)) > 0 {
    tab.attribute(css(selector), name)
  } else {
    none
  })

  for selector in [".ripple", ".wrong", ".won"] { seen.push("{tab.count(css(selector))}") }
  seen.push(status(tab))
  seen
}

test "any lag holds the whole picture back by just that much, and none of the sound" {
  set_time_limit(2m)
  dive: List<Int> = [0, 0, 2, 4, 6]
  (button, rings) =
    each(("Listen", dive), ("Listen to lap 2", dive), ("Spin", dive), ("Spin", answer))
  frames_behind = each(1, 3)
  (prompt, late) = (open_blank_tab(browser: "prompt"), open_blank_tab(browser: "late"))
  for tab in [prompt, late] {
    store_save(tab, [("lullaby-1", begun(rings))], is_by_ear: true)
    tab.visit("/")
    tab.set_frame_rate(2)
  }

  // Until the sound arrives, no beat is lit, and the needle waits at the rim of an unturned disc.
  at_rest = picture(prompt)
  prompt.click(button)
  var due = List.filled(frames_behind, if button == "Spin" { picture(prompt) } else { at_rest })
  Speaker.lag_ms.answer_next(u32(500 * frames_behind))
  late.click(button)
  for frame in 0..18 + frames_behind {
    due.push(picture(prompt))
    expect picture(late) == due[frame]

    // Both tabs have asked for the same sounds by now, and that includes a win's flourish.
    for pair in Speaker.play.calls.map(call => call.args.cues).chunks(2) {
      expect pair.size == 2 and pair[0] == pair[1]
    }

    wait(500ms)
  }

  expect Speaker.play.calls.size == if rings == answer { 4 } else { 2 }
}
