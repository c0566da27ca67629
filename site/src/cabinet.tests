import test_tabs { css, open_blank_tab, open_tab, role }
import ./helpers/discs { answer }
import ./helpers/saving { store_save }
import ./helpers/steps { cut_by_keys, spin_through }

with test_tabs

test "the cabinet shows a win with its groove, and a star unless it took a hint" {
  takes_hint = each(false, true)
  tab = open_tab("/")
  if takes_hint { tab.click("Hint") }
  cut_by_keys(tab, answer)
  spin_through(tab)
  outline = tab.attribute(css(".groove .trench"), "d")
  tab.click("Clear")
  tab.click("Discs")
  expect tab.name_of(css("a.solved"))
    == "Lullaby No. 1, Herons at Dusk, solved{if takes_hint { "" } else { " without a hint" }}"
  expect tab.count(css(".star")) == if takes_hint { 0 } else { 1 }
  expect tab.attribute(css("a.solved > svg path"), "d") == outline
}

test "a groove that loses isn't shelved as solved" {
  tab = open_tab("/")
  cut_by_keys(tab, [0, 0, 2, 4, 6])
  spin_through(tab)
  tab.click("Discs")
  expect tab.name_of(css("a[aria-current]")) == "Lullaby No. 1, Herons at Dusk, begun"
}

test "choosing a disc from the cabinet puts it on, and stops the music" {
  tab = open_tab("/")
  tab.click("Listen")
  tab.click("Discs")
  expect tab.count(css("dialog li")) == 24
  tab.click(css(`a[href="?disc=carillon-2"]`))
  expect tab.count(role(:dialog)) == 0 and tab.is_visible("Carillon No. 2")
  expect tab.is_visible("Listen") and tab.count(css(".lap")) == 4
}

test "a disc that's saved under two spellings is shelved once" {
  tab = open_blank_tab()
  store_save(tab, [("reel-80", Record {}), ("reel-080", Record {}), ("reel-+81", Record {})])
  tab.visit("/")
  tab.click("Discs")
  expect tab.count(css("dialog li")) == 25
}
