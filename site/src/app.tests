import test_tabs { css, open_blank_tab, open_tab }
import ./helpers { answer, drag_through, letters, place }

with test_tabs

test "the page opens on the first lullaby" {
  tab = open_tab("/")
  expect tab.texts(css("hgroup > *")) == ["Lullaby No. 1", "Herons at Dusk"]
  expect tab.title() == "Herons at Dusk · Cut the Spiral Groove"
}

test "each stud is drawn at its site, with its letter" {
  rows = [
    "ECDG...DE.GE", "....E.E.....", "C.G..E.C.GEG", ".G.EC.G.DG..", "E.D..EGED...", "...GD..E.CDC",
  ]
  tab = open_tab("/")
  expect tab.count(css(".stud")) == 35
  for ring, row in rows {
    for spoke in 0..12 {
      (x, y) = place(F64(spoke), ring)
      stud = `.stud[transform="translate(` + "{x.to_fixed(1)} {y.to_fixed(1)}" + `)"]`
      expect letters(tab, stud) == row[spoke..spoke + 1].replace(".", "")
    }
  }
}

test "studs fade once the groove has gone by inside them" {
  tab = open_tab("/")
  drag_through(tab, answer[..9])
  expect tab.texts(css(".passed")).sorted() == ["D", "E"]
}

test "the page fits a small phone, with the disc and the main buttons in view" {
  tab = open_blank_tab()
  tab.add_touch_screen()
  tab.resize(360, 740)
  tab.visit(each("/?disc=reel-1", "/?disc=carillon-1"))
  expect not tab.overflows_horizontally(css("html"))
  tools = tab.bounding_box(css(".tools"))
  expect tools.y + tools.height <= 740.0 and tab.bounding_box(css(".turntable")).width >= 330.0
}

test "nothing that's done at random breaks the page" {
  set_time_limit(120s)
  open_tab("/").run_random_steps(80)
}
