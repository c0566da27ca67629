// Two windows that save at the same moment, so that neither has heard of the other's change.
import json
import test_tabs { BrowserTab, open_blank_tab, open_tab, wait }
import ./helpers { Listener, answer, press_keys, rings_of, saved_record, spin_through }
import ./progress { Record }
import ./speaker { Speaker }

with test_tabs, Speaker = Listener {}

// Each disc has a winning groove cut. The first lullaby may have been played before.
fn starting_records(past: Record) -> List<(Text, Record)> {
  third = rings_of("1 3 3 3 5 4 4 4 4 2 2 4 / 4 4 4 6 6 5 5 5 5 5 5 5 / 6 6 6 hub")
  [("lullaby-1", Record { ..past, draft: answer }), ("lullaby-3", Record { draft: third })]
}

// Everything that makes the page save.
type Deed = win | hint | cut | play_by_ear | open_disc

data Turn { deed: Deed, key: Text }

// Each turn is taken in a browser of its own, where it can't hear of any other.
fn take_turn(turn: Turn, records: [(Text, Record)], browser: Str) -> BrowserTab {
  tab = open_blank_tab(browser: browser)
  save = json.fill(`{"records": ?}`, Map.of(records, ((key, record)) => (key, record)))
  tab.store(:local, "spiral-groove", save)
  tab.visit("/?disc={turn.key}")
  match turn.deed {
    :win => spin_through(tab)
    :hint => press_keys(tab, "left h")
    :cut => tab.press("left")
    :play_by_ear => tab.click("Play by ear")
    :open_disc => {}
  }

  tab
}

// Lays all that `later` has stored over what `earlier` has.
fn save_over(earlier: BrowserTab, later: BrowserTab, is_heard: Bool = true) {
  for key in later.stored_keys(:local) {
    earlier.store(:local, key, later.stored(:local, key), is_heard: is_heard)
  }
}

type Fate = stays_open | closes_at_once

test "whatever two windows save at once, each win, star and hint's cost is kept, and no other" {
  set_time_limit(4m)
  earlier = Turn { deed: each(Deed.win, Deed.hint), key: "lullaby-1" }
  later = Turn { deed: each(Deed.all), key: each("lullaby-1", "lullaby-3") }
  other_win = answer[..5] + [1] + answer[6..]
  records =
    starting_records(each(Record {}, Record { needed_hint: true }, Record { winning: other_win }))
  fate = each(Fate.all)
  (other, first) = (take_turn(later, records, "later"), take_turn(earlier, records, "earlier"))
  save_over(first, other, is_heard: fate == :stays_open)
  if fate == :closes_at_once { first.close() }
  tab = if fate == :stays_open { first } else { open_tab("/", browser: "earlier") }
  wait(1s)

  for (key, before) in records {
    deeds = [earlier, later].filter(turn => turn.key == key).map(turn => turn.deed)

    // A hint is too late to cost the star if the disc is won by then.
    expected = Record {
      draft: saved_record(other, key: key).draft,
      winning: if deeds.has(:win) { before.draft } else { before.winning },
      needed_hint: before.needed_hint
        or (deeds.has(:hint) and not deeds.has(:win) and not before.is_solved()),
    }

    expect saved_record(tab, key: key) == expected
  }
}
