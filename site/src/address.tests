import test_tabs { css, open_tab }
import ./helpers/screen { letters }
import ./helpers/steps { cut_by_keys }

with test_tabs

// If this changes, links and saved grooves that people already have will stop making sense.
test "an address always brings the same disc, which is then the one to come back to" {
  tab = open_tab("/?disc=waltz-2")
  expect letters(tab, ".wanted") == "C–DEG–D–EGA–A–GE––A–GE––D–CE–GGEDC––"
  tab.visit("/")
  expect tab.address() == "/?disc=waltz-2"
}

test "an address that names no disc brings the first" {
  tab = open_tab(each("/?disc=polka-1", "/?disc=reel-0", "/?disc="))
  expect tab.is_visible("Lullaby No. 1")
}

test "the highest disc number is as good as any" {
  tab = open_tab("/?disc=lullaby-9223372036854775807")
  tab.press("right")
  tab.click("Discs")
  expect tab.count(css("dialog li")) == 25
}

test "Undo can't bring a groove from one disc to another" {
  tab = open_tab("/")
  cut_by_keys(tab, [1, 3])
  tab.click("Discs")
  tab.click(css(`a[href="?disc=lullaby-2"]`))
  expect tab.is_visible("Lullaby No. 2") and tab.is_disabled("Undo")
}
