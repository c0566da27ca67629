import json
import test_tabs { css, open_blank_tab, open_tab, wait }
import ./helpers { answer, cut_by_keys, drawn_rings, letters, spin_through, status }

with test_tabs

test "a half-cut groove is still there after a reload" {
  tab = open_tab("/")
  cut_by_keys(tab, [1, 3, 2])
  tab.reload()
  expect drawn_rings(tab) == [1, 3, 2]
}

test "a win lasts, and leads on to the next disc or a harder one" {
  tab = open_tab("/")
  cut_by_keys(tab, answer)
  expect not tab.is_visible("Next disc")
  spin_through(tab)
  tab.reload()
  tab.click("Next disc")
  expect tab.address() == "/?disc=lullaby-2" and tab.is_visible("Lullaby No. 2")
  expect drawn_rings(tab) == [] and tab.is_disabled("Undo")
  tab.back()
  expect drawn_rings(tab) == answer and status(tab) == "It rings true! Every note is on its beat."
  tab.click("Try a reel")
  expect tab.is_visible("Reel No. 1")
}

// If this changes, links and saved grooves that people already have will stop making sense.
test "an address always brings the same disc, which is then the one to come back to" {
  tab = open_tab("/?disc=waltz-2")
  expect letters(tab, ".wanted") == "C–DEG–D–EGA–A–GE––A–GE––D–CE–GGEDC––"
  tab.visit("/")
  expect tab.address() == "/?disc=waltz-2"
}

test "an address that names no disc brings the first" {
  tab = open_tab(each("/?disc=polka-1", "/?disc=reel-0", "/?disc="))
  expect tab.is_visible("Lullaby No. 1")
}

test "a saved groove is kept only as far as it obeys the rules, and a saved win is checked" {
  tab = open_blank_tab()
  text = `{"records": {"lullaby-1": {"draft": [0, 2, 9, 2], "winning": [0, 2]}}}`
  tab.store(:local, "spiral-groove", text)
  tab.visit("/")
  expect drawn_rings(tab) == [0, 2] and status(tab).starts_with("On lap 1, beat 2")
  tab.click("Discs")
  expect tab.name_of(css("a[aria-current]")) == "Lullaby No. 1, Herons at Dusk, begun"
  expect tab.count(css(".solved")) == 0 and tab.count(css(".star")) == 0
}

// The saved text for these discs, each left with the groove that's said to win it.
fn with_wins(wins: [(Text, List<Int>)]) -> Text {
  records = Map.of(wins, ((key, rings)) => (key, Record { draft: rings, winning: rings }))
  `{"records": ` + json.encode(records) + "}"
}

test "of several saved wins, only the real one counts, and none is erased" {
  // These stop short, reach the hub with the wrong tune, win another disc and leave the disc.
  text = with_wins([
    ("lullaby-1", answer),
    ("lullaby-2", each([0, 2], [0, 0, 2, 4, 6], answer, [-5, 99])),
    ("polka-1", answer),
  ])
  tab = open_blank_tab()
  tab.store(:local, "spiral-groove", text)
  tab.visit("/")
  wait(100ms)
  expect tab.attribute("Next disc", "href") == "?disc=lullaby-2"
  tab.click("Discs")
  expect tab.name_of(css("a.solved")) == "Lullaby No. 1, Herons at Dusk, solved without a hint"
  expect tab.name_of(css(`li > a[href="?disc=lullaby-2"]`))
    == "Lullaby No. 2, Lanterns in the Rain, begun"
  expect json.decode<Progress>(tab.stored(:local, "spiral-groove") else "")
    .record("lullaby-2")
    .is_solved()
}

test "a win that another tab saves is checked too, and a real one can take its place" {
  tab = open_tab("/")
  tab.click("Discs")
  tab.store(:local, "spiral-groove", with_wins([("lullaby-1", answer + [6])]))
  expect tab.count(css(".solved")) == 0
  tab.store(:local, "spiral-groove", with_wins([("lullaby-1", answer)]))
  expect tab.count(css(".solved")) == 1
}

test "two tabs keep each other's grooves" {
  (one, other) = (open_tab("/?disc=lullaby-1"), open_tab("/?disc=lullaby-2"))
  for tab in [one, other, one] { tab.press("right") }
  one.reload()
  other.reload()
  expect drawn_rings(one) == [0, 0] and drawn_rings(other) == [0]
}

test "a tab that was left open on a disc doesn't wipe out what another has cut in it since" {
  (left_open, other) = (open_tab("/"), open_tab("/"))
  cut_by_keys(other, answer[..20])
  other.close()
  left_open.press("right")
  left_open.reload()
  expect drawn_rings(left_open) == answer[..21]
}

test "the game goes on when nothing can be saved" {
  tab = open_tab("/")
  tab.set_storage_full(true)
  cut_by_keys(tab, answer)
  spin_through(tab)
  tab.click("Next disc")
  expect tab.is_visible("Lullaby No. 2")
}

test "the highest disc number is as good as any" {
  tab = open_tab("/?disc=lullaby-9223372036854775807")
  tab.press("right")
  tab.click("Discs")
  expect tab.count(css("dialog li")) == 25
}

test "Undo can't bring a groove from one disc to another" {
  tab = open_tab("/")
  cut_by_keys(tab, [1, 3])
  tab.click("Discs")
  tab.click(css(`a[href="?disc=lullaby-2"]`))
  expect tab.is_visible("Lullaby No. 2") and tab.is_disabled("Undo")
}

test "a hint in one tab costs the star of a win in another" {
  (one, other) = (open_tab("/"), open_tab("/"))
  cut_by_keys(one, answer[..22])
  other.press("h")
  one.press("down")
  one.press("right")
  spin_through(one)
  other.click("Discs")
  expect other.name_of(css("a.solved")) == "Lullaby No. 1, Herons at Dusk, solved"
}

test "a reload doesn't wipe out a hint" {
  tab = open_tab("/")
  tab.press("h")
  tab.reload()
  cut_by_keys(tab, answer)
  spin_through(tab)
  tab.click("Discs")
  expect tab.name_of(css("a.solved")) == "Lullaby No. 1, Herons at Dusk, solved"
}

test "a disc that's saved under two spellings is shelved once" {
  tab = open_blank_tab()
  tab.store(:local, "spiral-groove", `{"records": {"reel-80": {}, "reel-080": {}, "reel-+81": {}}}`)
  tab.visit("/")
  tab.click("Discs")
  expect tab.count(css("dialog li")) == 25
}

test "playing by ear, or opening another disc, changes nothing else that's saved" {
  text = with_wins([("lullaby-1", answer), ("reel-2", [0, 2])])
  tab = open_blank_tab()
  tab.store(:local, "spiral-groove", text)
  tab.visit("/?disc=waltz-3")
  var expected = json.decode<Progress>(text)
  expected.last_disc = "waltz-3"
  for is_by_ear in [true, false, true] {
    tab.click("Play by ear")
    tab.reload()
    expected.is_by_ear = is_by_ear
    expect json.decode<Progress>(tab.stored(:local, "spiral-groove") else "") == expected
  }
}

const notice = "Some saved progress couldn’t be read."

test "a damaged record costs no other disc its star, and the player is told once" {
  text = json.fill(
    `{"records": {"lullaby-1": ?, "lullaby-2": {"draft": "oops"}}, "is_by_ear": true}`,
    Record { draft: answer, winning: answer },
  )
  tab = open_blank_tab()
  tab.store(:local, "spiral-groove", text)
  tab.visit("/")
  expect tab.is_checked("Play by ear") and tab.is_visible(notice)
  tab.click("Discs")
  expect tab.name_of(css("a.solved")) == "Lullaby No. 1, Herons at Dusk, solved without a hint"
  tab.click("Lullaby No. 2, Lanterns in the Rain, uncut")
  tab.press("right")
  tab.reload()
  expect drawn_rings(tab) == [0] and not tab.is_visible(notice)
  expect tab.stored(:local, "spiral-groove.unread") == text
  tab.click("Discs")
  expect tab.name_of(css("a.solved")) == "Lullaby No. 1, Herons at Dusk, solved without a hint"
}

test "text that isn't a save at all is kept aside, and the player is told" {
  text = each(`{"records":`, "", "null", "[]", "7")
  tab = open_blank_tab()
  tab.store(:local, "spiral-groove", text)
  tab.visit("/")
  wait(1m)
  expect tab.is_visible(notice) and tab.stored(:local, "spiral-groove.unread") == text
  tab.click("Discs")
  expect tab.count(css(`a[aria-label$=", uncut"]`)) == 24
}

test "there's no notice with no save, or a sound one" {
  tab = open_blank_tab()
  tab.store(:local, "spiral-groove", each(none, `{}`, `{"records": {"reel-1": {"draft": [0]}}}`))
  tab.visit("/")
  expect not tab.is_visible(notice) and tab.stored(:local, "spiral-groove.unread") is none
}
