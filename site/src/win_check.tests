import test_tabs { css, open_blank_tab, open_tab, wait }
import ./helpers/discs { answer }
import ./helpers/saving { saved_record, store_save, won }
import ./helpers/screen { drawn_rings, status }
import ./progress { Record }

with test_tabs

test "a saved groove is kept only as far as it obeys the rules, and a saved win is checked" {
  tab = open_blank_tab()
  store_save(tab, [("lullaby-1", Record { draft: [0, 2, 9, 2], winning: [0, 2] })])
  tab.visit("/")
  expect drawn_rings(tab) == [0, 2] and status(tab).starts_with("On lap 1, beat 2")
  tab.click("Discs")
  expect tab.name_of(css("a[aria-current]")) == "Lullaby No. 1, Herons at Dusk, begun"
  expect tab.count(css(".solved")) == 0 and tab.count(css(".star")) == 0
}

test "of several saved wins, only the real one counts, and none is erased" {
  // These stop short, reach the hub with the wrong tune, win another disc and leave the disc.
  false_win = each([0, 2], [0, 0, 2, 4, 6], answer, [-5, 99])
  tab = open_blank_tab()
  store_save(tab, [
    ("lullaby-1", won(answer)),
    ("lullaby-2", won(false_win)),
    ("polka-1", won(answer)),
  ])
  tab.visit("/")
  wait(100ms)
  expect tab.attribute("Next disc", "href") == "?disc=lullaby-2"
  tab.click("Discs")
  expect tab.name_of(css("a.solved")) == "Lullaby No. 1, Herons at Dusk, solved without a hint"
  expect tab.name_of(css(`li > a[href="?disc=lullaby-2"]`))
    == "Lullaby No. 2, Lanterns in the Rain, begun"
  expect saved_record(tab, key: "lullaby-2").is_solved()
}

test "a win that another tab saves is checked too, and a real one can take its place" {
  tab = open_tab("/")
  tab.click("Discs")
  store_save(tab, [("lullaby-1", won(answer + [6]))])
  expect tab.count(css(".solved")) == 0
  store_save(tab, [("lullaby-1", won(answer))])
  expect tab.count(css(".solved")) == 1
}
