import test_tabs { open_blank_tab, open_tab }
import ./helpers/discs { answer }
import ./helpers/saving { saved_progress, store_save, won }
import ./helpers/screen { drawn_rings, rings_true, status }
import ./helpers/steps { cut_by_keys, spin_through }

with test_tabs

test "a half-cut groove is still there after a reload" {
  tab = open_tab("/")
  cut_by_keys(tab, [1, 3, 2])
  tab.reload()
  expect drawn_rings(tab) == [1, 3, 2]
}

test "a win lasts, and leads on to the next disc or a harder one" {
  tab = open_tab("/")
  cut_by_keys(tab, answer)
  expect not tab.is_visible("Next disc")
  spin_through(tab)
  tab.reload()
  tab.click("Next disc")
  expect tab.address() == "/?disc=lullaby-2" and tab.is_visible("Lullaby No. 2")
  expect drawn_rings(tab) == [] and tab.is_disabled("Undo")
  tab.back()
  expect drawn_rings(tab) == answer and status(tab) == rings_true
  tab.click("Try a reel")
  expect tab.is_visible("Reel No. 1")
}

test "the game goes on when nothing can be saved" {
  tab = open_tab("/")
  tab.set_storage_full(true)
  cut_by_keys(tab, answer)
  spin_through(tab)
  tab.click("Next disc")
  expect tab.is_visible("Lullaby No. 2")
}

test "playing by ear, or opening another disc, changes nothing else that's saved" {
  tab = open_blank_tab()
  store_save(tab, [("lullaby-1", won(answer)), ("reel-2", won([0, 2]))])
  var expected = saved_progress(tab)
  tab.visit("/?disc=waltz-3")
  expected.last_disc = "waltz-3"
  for is_by_ear in [true, false, true] {
    tab.click("Play by ear")
    tab.reload()
    expected.is_by_ear = is_by_ear
    expect saved_progress(tab) == expected
  }
}
