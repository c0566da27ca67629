import test_tabs { css, open_blank_tab, open_tab, wait }
import ./helpers/discs { answer }
import ./helpers/hearing { Listener }
import ./helpers/saving { saved_record, store_save, won }
import ./helpers/screen { drawn_rings, rings_true, status }
import ./helpers/steps { cut_by_keys, spin_through }
import ./progress { Record }
import ./speaker { Speaker }

with test_tabs

test "a win that was cleared can be restored after a reload, in every tab, as one step to undo"
    with Speaker = Listener {} {
  takes_hint = each(false, true)
  (tab, other) = (open_tab("/"), open_tab("/"))
  if takes_hint { tab.click("Hint") }
  cut_by_keys(tab, answer)
  expect not tab.is_visible("Restore win")
  spin_through(tab)
  expect not tab.is_visible("Restore win")
  tab.click("Clear")
  tab.reload()
  tab.click("Restore win")
  for either in [tab, other] {
    expect drawn_rings(either) == answer and not either.is_visible("Restore win")
    expect status(either) == rings_true
  }

  expect saved_record(tab) == Record { draft: answer, winning: answer, needed_hint: takes_hint }
  other.click("Discs")
  expect other.name_of(css("a.solved"))
    == "Lullaby No. 1, Herons at Dusk, solved{if takes_hint { "" } else { " without a hint" }}"

  // The keys still work, though the button that had the focus has gone.
  tab.press("ctrl+z")
  expect drawn_rings(tab) == [] and tab.is_visible("Restore win") and tab.is_disabled("Undo")
  expect saved_record(tab) == Record { winning: answer, needed_hint: takes_hint }
}

test "a false saved win is never offered, even while it still counts in the cabinet"
    with Speaker = Listener {} {
  // These stop short, reach the hub with the wrong tune, and go on past a real win.
  record = Record { winning: each([0, 0, 0], [0, 0, 2, 4, 6], answer + [6]) }
  tab = open_blank_tab()
  store_save(tab, [("lullaby-1", record), ("lullaby-2", record)])
  tab.visit(each("/?disc=lullaby-1", "/?disc=lullaby-2"))
  always(
    () => not tab.is_visible("Restore win"),
    () => {
      tab.reload()
      wait(1s)
    },
  )
}

test "restoring a win ends the spin of another winning groove, which isn't recorded"
    with Speaker = Listener {} {
  another_win = answer[..11] + [3] + answer[12..]
  tab = open_tab("/")
  cut_by_keys(tab, answer)
  spin_through(tab)
  tab.click("Clear")
  cut_by_keys(tab, another_win)
  tab.press("s")
  wait(8s)
  tab.click("Restore win")
  expect tab.count(css(".needle")) == 0 and Speaker.hush.calls.size == 1
  wait(2s)
  expect saved_record(tab) == won(answer)

  // Once that groove has been spun to the end, it's the one to restore.
  tab.click("Undo")
  spin_through(tab)
  tab.click("Back")
  tab.click("Restore win")
  expect drawn_rings(tab) == another_win
}

test "a touch screen has buttons to steer by" {
  tab = open_blank_tab()
  tab.add_touch_screen()
  tab.visit("/")
  for label in ["Cut", "Inward", "Inward", "Cut", "Outward", "Cut"] { tab.tap(label) }
  expect drawn_rings(tab) == [0, 2, 1]
}

test "Outward and Inward bend even a finished groove, and Cut is disabled while bending" {
  tab = open_blank_tab()
  tab.add_touch_screen()
  tab.visit("/")
  cut_by_keys(tab, [1, 3, 4])
  tab.tap("Bend")
  expect tab.is_disabled("Cut")
  for label in ["Done", "Inward", "Inward", "Cut", "Bend", "Inward"] { tab.tap(label) }
  expect drawn_rings(tab) == [1, 3, 5, 6] and tab.is_disabled("Cut")
  for label in ["Outward", "Outward"] { tab.tap(label) }
  expect drawn_rings(tab) == [1, 3, 4, 6] and status(tab) == "There’s no room to bend it that far."
}
