import random
import test_tabs { open_tab }
import ./helpers/discs { answer }
import ./helpers/hearing { Listener }
import ./helpers/screen { drawn_rings, rings_true, status }
import ./helpers/steps { cut_by_keys, spin_through }
import ./speaker { Speaker }

with test_tabs, Speaker = Listener {}

test "a groove that has won is still a win when it's brought back after another spin" {
  tab = open_tab("/")
  cut_by_keys(tab, answer)
  spin_through(tab)
  tab.press("left")
  spin_through(tab)
  tab.press("ctrl+z")
  expect status(tab) == rings_true
}

test "every tab shows a win just when its groove is the one that has won" {
  var rng = random.new(each(0..3))
  tabs = [open_tab("/"), open_tab("/")]
  cut_by_keys(tabs[0], answer)
  for tab in tabs { expect not tab.is_visible("Next disc") }
  spin_through(tabs[0])
  for _ in 0..10 {
    actor = tabs[rng.below(2)]
    match rng.below(5) {
      0 => actor.reload()
      1 | 2 => spin_through(actor)
      else => {
        keys = if drawn_rings(actor) == answer { "left" } else { "down right" }
        for key in keys.words() { actor.press(key) }
      }
    }

    for tab in tabs {
      expect tab.is_visible("Next disc") == (drawn_rings(tab) == answer)
    }
  }
}
