// Damaged saves, whose text is written out by hand.
import json
import random
import test_tabs { css, open_blank_tab, open_tab, wait }
import ./helpers/discs { answer }
import ./helpers/hearing { Listener }
import ./helpers/saving { save_key, saved_progress, store_save, won }
import ./helpers/screen { drawn_rings }
import ./progress { Record }
import ./speaker { Speaker }

with test_tabs

const notice = "Some saved progress couldn’t be read."

test "a damaged record costs no other disc its star, and the player is told once" {
  text = json.fill(
    `{"records": {"lullaby-1": ?, "lullaby-2": {"draft": "oops"}}, "is_by_ear": true}`,
    won(answer),
  )
  tab = open_blank_tab()
  tab.store(:local, save_key, text)
  tab.visit("/")
  expect tab.is_checked("Play by ear") and tab.is_visible(notice)
  tab.click("Discs")
  expect tab.name_of(css("a.solved")) == "Lullaby No. 1, Herons at Dusk, solved without a hint"
  tab.click("Lullaby No. 2, Lanterns in the Rain, uncut")
  tab.press("right")
  tab.reload()
  expect drawn_rings(tab) == [0] and not tab.is_visible(notice)
  expect tab.stored(:local, "spiral-groove.unread") == text
  tab.click("Discs")
  expect tab.name_of(css("a.solved")) == "Lullaby No. 1, Herons at Dusk, solved without a hint"
}

test "text that isn't a save at all is kept aside, and the player is told" {
  text = each(`{"records":`, "", "null", "[]", "7")
  tab = open_blank_tab()
  tab.store(:local, save_key, text)
  tab.visit("/")
  wait(1m)
  expect tab.is_visible(notice) and tab.stored(:local, "spiral-groove.unread") == text
  tab.click("Discs")
  expect tab.count(css(`a[aria-label$=", uncut"]`)) == 24
}

test "there's no notice with no save, or a sound one" {
  tab = open_blank_tab()
  tab.store(:local, save_key, each(none, `{}`, `{"records": {"reel-1": {"draft": [0]}}}`))
  tab.visit("/")
  expect not tab.is_visible(notice) and tab.stored(:local, "spiral-groove.unread") is none
}

// None of these is a record, a Bool or a text.
const junk: List<Text> = [
  "7",
  "[0, 1]",
  `{"draft": "oops"}`,
  `{"draft": [0], "winning": [0.5]}`,
  `{"winning": [99999999999999999999, 1e999]}`,
  `{"needed_hint": "\ud800"}`,
  `{"draft": [0], "draft": [1]}`,
  "[".repeat(500) + "]".repeat(500),
]

type Arrival = before_the_visit | from_another_tab | while_frozen

test "whichever parts of a save are damaged, and whenever, just those start afresh"
    with Speaker = Listener {} {
  arrival = each(Arrival.all)
  (bad_records, bad_disc, bad_ear) = (each(0, 1, 3), each(false, true), each(false, true))
  var rng = random.new(Int(arrival) * 16 + bad_records * 4 + Int(bad_disc) * 2 + Int(bad_ear))
  var kept = Map<Text, Record>(), members = List<Text>()
  kept["lullaby-1"] = Record { draft: [1, 2], winning: answer, needed_hint: rng.chance(0.5) }
  kept["reel-7"] = Record { draft: [0], needed_hint: true }
  for key, record in kept { members.push("{json.quote(key)}: {json.encode(record)}") }

  // Two of three damaged records share a key.
  for i in 0..bad_records {
    members.push("\"waltz-{i % 2 + 1}\": {junk[rng.below(junk.size)]}")
  }

  rng.shuffle(edit members)
  var parts: List<Text> = [
    `"records": {` + members.join(", ") + "}",
    `"last_disc": ` + if bad_disc { junk[rng.below(junk.size)] } else { `"lullaby-1"` },
    `"is_by_ear": ` + if bad_ear { junk[rng.below(junk.size)] } else { "true" },
  ]
  rng.shuffle(edit parts)
  text = `{` + parts.join(", ") + "}"

  tab = if arrival == :before_the_visit { open_blank_tab() } else { open_tab("/") }
  tab.store(:local, save_key, text, is_heard: arrival != :while_frozen)
  if arrival == :before_the_visit { tab.visit("/") }
  is_damaged = bad_records > 0 or bad_disc or bad_ear
  if arrival != :while_frozen {
    expect drawn_rings(tab) == [1, 2] and tab.is_visible(notice) == is_damaged
  }

  tab.press("right")
  kept["lullaby-1"].draft = if arrival == :while_frozen { [0] } else { [1, 2, 2] }
  last_disc = if bad_disc and arrival != :before_the_visit { "" } else { "lullaby-1" }
  expected =
    json.fill(`{"records": ?, "last_disc": ?, "is_by_ear": ?}`, kept, last_disc, not bad_ear)
  expect saved_progress(tab) == json.decode<Progress>(expected)
  expect tab.is_visible(notice) == is_damaged
  expect tab.stored(:local, "spiral-groove.unread") == if is_damaged { text } else { none }
}

test "the last disc and Play by ear are kept when no record can be read" {
  tab = open_blank_tab()
  tab.store(:local, save_key, `{"records": "oops", "last_disc": "reel-3", "is_by_ear": true}`)
  tab.visit("/")
  expect tab.is_visible("Reel No. 3") and tab.is_checked("Play by ear") and tab.is_visible(notice)
}

test "a damaged save is left alone while storage is full, and nothing that's played is lost"
    with Speaker = Listener {} {
  text = `{"records": {"lullaby-1": {"draft": [1]}, "reel-1": {"draft": [0]}, "reel-2": null}}`
  tab = open_blank_tab()
  tab.store(:local, save_key, text)
  tab.set_storage_full(true)
  tab.visit("/")
  for key in ["h", "right"] { tab.press(key) }
  expect tab.is_visible(notice) and tab.stored(:local, save_key) == text
  tab.set_storage_full(false)
  tab.press("right")
  stored = saved_progress(tab)
  expect stored.record("lullaby-1") == Record { draft: [1, 1, 1], needed_hint: true }
  expect stored.record("reel-1").draft == [0] and tab.stored(:local, "spiral-groove.unread") == text
}

test "a damaged record that's added to the save in use costs nothing, however often"
    with Speaker = Listener {} {
  is_heard = each(false, true)
  tab = open_blank_tab()
  store_save(tab, [("lullaby-1", won(answer))])
  tab.visit("/?disc=lullaby-2")
  sound = tab.stored(:local, save_key) else ""
  text = sound.replace(`"lullaby-1":`, `"reel-1": "oops", "lullaby-1":`)
  for _ in 0..2 {
    tab.store(:local, save_key, text, is_heard: is_heard)
    tab.press("right")
    expect tab.is_visible(notice) and tab.stored(:local, "spiral-groove.unread") == text
  }

  tab.reload()
  tab.click("Discs")
  expect tab.name_of(css("a.solved")) == "Lullaby No. 1, Herons at Dusk, solved without a hint"
}
