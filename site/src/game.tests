import test_tabs { open_tab }
import ./helpers { Listener, drawn_rings }

with test_tabs, Speaker = Listener {}

type Edit = cut | step_back | clear | undo

// `earlier` has the grooves that a tab's Undo should bring back, with the latest last.
test "tabs on one disc share its groove, and each can undo any change that it has seen" (
  steps: List<(Bool, Edit)>,
) {
  tabs = [open_tab("/"), open_tab("/")]
  var rings = List<Int>(), earlier = List.filled(2, List<List<Int>>())
  for (is_second, step) in steps[..min(steps.size, 12)] {
    (actor, watcher) = if is_second { (1, 0) } else { (0, 1) }
    before = copy rings
    match step {
      :cut => {
        tabs[actor].press("right")
        rings.push(0)
      }
      :step_back => {
        tabs[actor].press("left")
        _ = rings.pop()
      }
      :clear => {
        if not rings.is_empty() { tabs[actor].click("Clear") }
        rings.clear()
      }
      :undo => {
        tabs[actor].press("ctrl+z")
        if earlier[actor].pop() is some(restored) { rings = restored }
      }
    }

    if rings != before {
      earlier[watcher].push(before)
      if step != :undo { earlier[actor].push(before) }
    }

    for tab in tabs { expect drawn_rings(tab) == rings }
  }

  expect drawn_rings(open_tab("/")) == rings
}
