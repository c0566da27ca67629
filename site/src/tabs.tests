// Tabs that are open together. receipts.tests has those that save at the very same moment.
import random
import test_tabs { open_tab, wait }
import ./helpers/discs { answer }
import ./helpers/hearing { Listener }
import ./helpers/screen { drawn_rings, status }
import ./helpers/steps { cut_by_keys, point_to, start_dragging }
import ./speaker { Speaker }

with test_tabs

type Edit = cut | step_back | clear | undo

// `earlier` has the grooves that a tab's Undo should bring back, with the latest last.
test "tabs on one disc share its groove, and each can undo any change that it has seen"
    with Speaker = Listener {} {
  var rng = random.new(each(0..4))
  tabs = [open_tab("/"), open_tab("/")]
  var rings = List<Int>(), earlier = List.filled(2, List<List<Int>>())
  for _ in 0..40 {
    (actor, watcher) = if rng.chance(0.5) { (1, 0) } else { (0, 1) }
    step = if rng.chance(0.3) { Edit.cut } else { Edit.all[rng.below(Edit.all.size)] }
    before = copy rings
    match step {
      :cut => {
        tabs[actor].press("right")
        rings.push(rings.size / 12)
      }
      :step_back => {
        tabs[actor].press("left")
        _ = rings.pop()
      }
      :clear => {
        if not rings.is_empty() { tabs[actor].click("Clear") }
        rings.clear()
      }
      :undo => {
        tabs[actor].press("ctrl+z")
        if earlier[actor].pop() is some(restored) { rings = restored }
      }
    }

    if rings != before {
      earlier[watcher].push(before)
      if step != :undo { earlier[actor].push(before) }
    }

    for tab in tabs { expect drawn_rings(tab) == rings }
  }

  expect drawn_rings(open_tab("/")) == rings
}

test "a change in another tab ends a spin, a hint or a drag of the old groove"
    with Speaker = Listener {} {
  (tab, other) = (open_tab("/"), open_tab("/"))
  start_dragging(tab, answer[..3])
  if each(none, "s", "h") is some(key) { tab.press(key) }
  other.press("left")
  point_to(tab, 3, 0)
  wait(3s)
  expect drawn_rings(tab) == answer[..2] and status(tab) == "Next is D, on lap 1, beat 3."
  tab.pointer_up()
  tab.click("Undo")
  expect drawn_rings(other) == answer[..3]
}

test "a groove that couldn't be saved stays when another tab saves something else"
    with Speaker = Listener {} {
  tab = open_tab("/")
  tab.set_storage_full(true)
  cut_by_keys(tab, answer[..8])
  tab.set_storage_full(false)
  open_tab("/?disc=reel-1").press("right")
  expect drawn_rings(tab) == answer[..8]
}

test "two tabs keep each other's grooves" {
  (one, other) = (open_tab("/?disc=lullaby-1"), open_tab("/?disc=lullaby-2"))
  for tab in [one, other, one] { tab.press("right") }
  one.reload()
  other.reload()
  expect drawn_rings(one) == [0, 0] and drawn_rings(other) == [0]
}

test "a tab that was left open on a disc doesn't wipe out what another has cut in it since" {
  (left_open, other) = (open_tab("/"), open_tab("/"))
  cut_by_keys(other, answer[..20])
  other.close()
  left_open.press("right")
  left_open.reload()
  expect drawn_rings(left_open) == answer[..21]
}
