import test_tabs { css, open_blank_tab, open_tab }
import ./helpers/discs { pinned_discs, place }
import ./helpers/screen { letters, rings_true, status }
import ./helpers/steps { press_keys, spin_through }

with test_tabs

test "the page opens on the first lullaby" {
  tab = open_tab("/")
  expect tab.texts(css("hgroup > *")) == ["Lullaby No. 1", "Herons at Dusk"]
  expect tab.title() == "Herons at Dusk · Cut the Spiral Groove"
}

// The foundry's own tests run as native code, so this also shows that a browser casts the same
// discs.
test "an address brings its pinned disc, with each stud drawn at its site" {
  pinned = each(pinned_discs())
  tab = open_tab("/?disc={pinned.key}")
  expect tab.texts(css("hgroup h2")) == [pinned.title]
  rests = pinned.tune.char_count().ceil_div(pinned.dial().spokes) * pinned.dial().spokes
    - pinned.tune.char_count()
  expect letters(tab, ".wanted") == pinned.tune + "–".repeat(rests)
  expect tab.count(css(".stud")) == pinned.rows.join("").replace(".", "").size
  for ring, row in pinned.rows {
    for spoke in 0..row.size {
      (x, y) = place(F64(spoke), ring, dial: pinned.dial())
      stud = `.stud[transform="translate(` + "{x.to_fixed(1)} {y.to_fixed(1)}" + `)"]`
      expect letters(tab, stud) == row[spoke..spoke + 1].replace(".", "")
    }
  }
}

test "the page fits a small phone, with the disc and the main buttons in view" {
  tab = open_blank_tab()
  tab.add_touch_screen()
  tab.resize(360, 740)
  tab.visit(each("/?disc=reel-1", "/?disc=carillon-1"))
  expect not tab.overflows_horizontally(css("html"))
  tools = tab.bounding_box(css(".tools"))
  expect tools.y + tools.height <= 740.0 and tab.bounding_box(css(".turntable")).width >= 330.0
}

test "nothing that's done at random breaks the page" {
  set_time_limit(120s)
  open_tab("/").run_random_steps(80)
}

// Keep these keys and README.md's the same.
test "README.md's example wins the first disc, with a star" {
  tab = open_tab("/?disc=lullaby-1")
  tab.press("l")
  for (arrows, notes) in [
    ("→ → → → → →", "ECDG––"),
    ("↓→ ↓→ ↓→ → → ↓→", "ECDG––"),
    ("→ ↓→ ↑→ ↓→ ↑→ →", "E–DG–E"),
    ("→ → → ↓→ ↓→", "GEDC–"),
  ] {
    before = letters(tab, ".played")
    press_keys(tab, arrows.replace("→", "right ").replace("↓", "down ").replace("↑", "up "))
    expect letters(tab, ".played") == before + notes
  }

  expect status(tab) == "The groove has reached the hub. Spin the disc to hear it."
  spin_through(tab)
  expect status(tab) == rings_true and tab.is_visible("Next disc")
  tab.click("Discs")
  expect tab.count(css(".star")) == 1
}
