// Two windows that save at the same moment, so that neither has heard of the other's change.
import test_tabs { BrowserTab, css, open_blank_tab, open_tab, wait }
import ./helpers/discs { answer, second_answer, third_lullaby_answer }
import ./helpers/hearing { Listener }
import ./helpers/saving { begun, open_with, save_key, saved_record, store_save, won }
import ./helpers/screen { drawn_rings }
import ./helpers/steps { cut_by_keys, pick_in_score, press_keys, spin_through }
import ./progress { Record }
import ./speaker { Speaker }

with test_tabs, Speaker = Listener {}

// Each disc has a winning groove cut. The first lullaby may have been played before.
fn starting_records(past: Record) -> List<(Text, Record)> {
  [("lullaby-1", Record { ..past, draft: answer }), ("lullaby-3", begun(third_lullaby_answer))]
}

// Everything that makes the page save.
type Deed = win | hint | cut | play_by_ear | open_disc

data Turn { deed: Deed, key: Text }

// Each turn is taken in a browser of its own, where it can't hear of any other.
fn take_turn(turn: Turn, records: [(Text, Record)], browser: Str) -> BrowserTab {
  tab = open_blank_tab(browser: browser)
  store_save(tab, records)
  tab.visit("/?disc={turn.key}")
  match turn.deed {
    :win => spin_through(tab)
    :hint => press_keys(tab, "left h")
    :cut => tab.press("left")
    :play_by_ear => tab.click("Play by ear")
    :open_disc => {}
  }

  tab
}

// Lays all that `later` has stored over what `earlier` has.
fn save_over(earlier: BrowserTab, later: BrowserTab, is_heard: Bool = true) {
  for key in later.stored_keys(:local) {
    earlier.store(:local, key, later.stored(:local, key), is_heard: is_heard)
  }
}

type Fate = stays_open | closes_at_once

test "whatever two windows save at once, each win, star and hint's cost is kept, and no other" {
  set_time_limit(4m)
  earlier = Turn { deed: each(Deed.win, Deed.hint), key: "lullaby-1" }
  later = Turn { deed: each(Deed.all), key: each("lullaby-1", "lullaby-3") }
  records = starting_records(
    each(Record {}, Record { needed_hint: true }, Record { winning: second_answer })
  )
  fate = each(Fate.all)
  (other, first) = (take_turn(later, records, "later"), take_turn(earlier, records, "earlier"))
  save_over(first, other, is_heard: fate == :stays_open)
  if fate == :closes_at_once { first.close() }
  tab = if fate == :stays_open { first } else { open_tab("/", browser: "earlier") }
  wait(1s)

  for (key, before) in records {
    deeds = [earlier, later].filter(turn => turn.key == key).map(turn => turn.deed)

    // A hint is too late to cost the star if the disc is won by then.
    expected = Record {
      draft: saved_record(other, key: key).draft,
      winning: if deeds.has(:win) { before.draft } else { before.winning },
      needed_hint: before.needed_hint
        or (deeds.has(:hint) and not deeds.has(:win) and not before.is_solved()),
    }

    expect saved_record(tab, key: key) == expected
  }
}

const win = Turn { deed: :win, key: "lullaby-1" }

test "a window that hasn't heard of a hint still pays for it" {
  records = starting_records(Record {})
  hinted = take_turn(Turn { deed: :hint, key: "lullaby-1" }, records, "hinted")
  tab = take_turn(Turn { deed: :open_disc, key: "lullaby-1" }, records, "deaf")
  stale = tab.stored(:local, save_key)
  save_over(tab, hinted, is_heard: false)
  tab.store(:local, save_key, stale, is_heard: false)
  spin_through(tab)
  expect saved_record(tab) == Record { ..won(answer), needed_hint: true }
}

test "a win comes back as often as it's saved over, and a minute later only the save is left" {
  tab = take_turn(win, starting_records(Record {}), "tab")
  for _ in 0..3 {
    wait(40s)
    store_save(tab, [("lullaby-1", begun(answer))])
    expect tab.is_visible("Next disc")
    wait(1s)
    expect saved_record(tab) == won(answer)
  }

  wait(1m)
  expect tab.stored_keys(:local) == [save_key] and saved_record(tab) == won(answer)
}

test "the window that saved over a win puts it back, once it hears of the receipt" {
  records = starting_records(Record {})
  tab = take_turn(Turn { deed: :cut, key: "lullaby-3" }, records, "tab")
  winner = take_turn(win, records, "winner")
  key = "spiral-groove.receipt/lullaby-1/win"
  tab.store(:local, key, winner.stored(:local, key))
  wait(1s)
  expect saved_record(tab) == won(answer) and saved_record(tab, key: "lullaby-3").draft.size == 27
}

test "a win outlasts a save that's made while the winner's tab is frozen" {
  tab = take_turn(win, starting_records(Record {}), "tab")
  store_save(tab, [], is_heard: false)
  wait(2m)
  expect saved_record(tab).winning == answer
}

test "a newer win isn't undone by the last one's receipt, even if storage is full" {
  is_full = each(false, true)
  tab = take_turn(win, starting_records(Record {}), "tab")
  pick_in_score(tab, "lap 1, beat 6")
  tab.press("down")
  tab.set_storage_full(is_full)
  spin_through(tab)
  expect not tab.is_visible("Restore win")
  tab.set_storage_full(false)
  tab.press("up")
  tab.reload()
  tab.click("Restore win")
  expect saved_record(tab) == won(second_answer)
}

test "a receipt that can't be read, or whose win is false, solves nothing" {
  tab = open_blank_tab()
  text = each(
    "oops",
    `{"key": "lullaby-1", "is_for_win": true, "winning": [], "needed_hint": false}`,
    `{"key": "lullaby-1", "is_for_win": true, "winning": [0, 2], "needed_hint": false}`,
  )
  tab.store(:local, "spiral-groove.receipt/lullaby-1/win", text)
  tab.visit("/")
  tab.click("Discs")
  expect tab.name_of(css("a[aria-current]")) == "Lullaby No. 1, Herons at Dusk, uncut"
}

test "a save that's cut short gets back a win that still has its receipt, and nothing else" {
  has_receipt = each(true, false)
  winner = open_with([0, 0], key: "reel-1")
  winner.visit("/?disc=lullaby-1")
  cut_by_keys(winner, answer)
  spin_through(winner)
  wait(if has_receipt { 55s } else { 61s })
  winner.close()

  tab = open_blank_tab()
  whole = tab.stored(:local, save_key) else panic("nothing was saved")
  damaged = whole[..whole.size - 1]
  tab.store(:local, save_key, damaged)
  tab.visit("/?disc=lullaby-1")
  expect tab.is_visible("Some saved progress couldn’t be read.")
  expect tab.stored(:local, "spiral-groove.unread") == damaged
  expect drawn_rings(tab) == [] and saved_record(tab, key: "reel-1") == Record {}
  expect tab.is_visible("Restore win") == has_receipt
  tab.click("Discs")
  expect tab.name_of(css("a[aria-current]"))
    == "Lullaby No. 1, Herons at Dusk, {if has_receipt { "solved without a hint" } else { "uncut" }}"
  expect tab.name_of(css(`li > a[href="?disc=reel-1"]`)).ends_with(", uncut")
}
