import random
import test_tabs { open_tab, wait }
import ./helpers {
  Listener, answer, cut_by_keys, drawn_rings, point_to, spin_through, start_dragging, status,
}

with test_tabs, Speaker = Listener {}

type Edit = cut | step_back | clear | undo

// `earlier` has the grooves that a tab's Undo should bring back, with the latest last.
test "tabs on one disc share its groove, and each can undo any change that it has seen" {
  var rng = random.new(each(0..4))
  tabs = [open_tab("/"), open_tab("/")]
  var rings = List<Int>(), earlier = List.filled(2, List<List<Int>>())
  for _ in 0..40 {
    (actor, watcher) = if rng.chance(0.5) { (1, 0) } else { (0, 1) }
    step = if rng.chance(0.3) { Edit.cut } else { Edit.all[rng.below(Edit.all.size)] }
    before = copy rings
    match step {
      :cut => {
        tabs[actor].press("right")
        rings.push(rings.size / 12)
      }
      :step_back => {
        tabs[actor].press("left")
        _ = rings.pop()
      }
      :clear => {
        if not rings.is_empty() { tabs[actor].click("Clear") }
        rings.clear()
      }
      :undo => {
        tabs[actor].press("ctrl+z")
        if earlier[actor].pop() is some(restored) { rings = restored }
      }
    }

    if rings != before {
      earlier[watcher].push(before)
      if step != :undo { earlier[actor].push(before) }
    }

    for tab in tabs { expect drawn_rings(tab) == rings }
  }

  expect drawn_rings(open_tab("/")) == rings
}

test "a change in another tab ends a spin, a hint or a drag of the old groove" {
  (tab, other) = (open_tab("/"), open_tab("/"))
  start_dragging(tab, answer[..3])
  if each(none, "s", "h") is some(key) { tab.press(key) }
  other.press("left")
  point_to(tab, 3, 0)
  wait(3s)
  expect drawn_rings(tab) == answer[..2] and status(tab) == "Next is D, on lap 1, beat 3."
  tab.pointer_up()
  tab.click("Undo")
  expect drawn_rings(other) == answer[..3]
}

test "a groove that couldn't be saved stays when another tab saves something else" {
  tab = open_tab("/")
  tab.set_storage_full(true)
  cut_by_keys(tab, answer[..8])
  tab.set_storage_full(false)
  open_tab("/?disc=reel-1").press("right")
  expect drawn_rings(tab) == answer[..8]
}

test "a groove that has won is still a win when it's brought back after another spin" {
  tab = open_tab("/")
  cut_by_keys(tab, answer)
  spin_through(tab)
  tab.press("left")
  spin_through(tab)
  tab.press("ctrl+z")
  expect status(tab) == "It rings true! Every note is on its beat."
}

test "every tab shows a win just when its groove is the one that has won" {
  var rng = random.new(each(0..3))
  tabs = [open_tab("/"), open_tab("/")]
  cut_by_keys(tabs[0], answer)
  for tab in tabs { expect not tab.is_visible("Next disc") }
  spin_through(tabs[0])
  for _ in 0..10 {
    actor = tabs[rng.below(2)]
    match rng.below(5) {
      0 => actor.reload()
      1 | 2 => spin_through(actor)
      else => {
        keys = if drawn_rings(actor) == answer { "left" } else { "down right" }
        for key in keys.words() { actor.press(key) }
      }
    }

    for tab in tabs {
      expect tab.is_visible("Next disc") == (drawn_rings(tab) == answer)
    }
  }
}
