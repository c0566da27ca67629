import test_tabs { open_tab, role }
import ./helpers/screen { drawn_rings }

with test_tabs

test "keys don't cut while the help is open" {
  tab = open_tab("/")
  tab.click("How to play")
  tab.press("right")
  tab.press("escape")
  tab.press("right")
  expect drawn_rings(tab) == [0]
}

test "the help says which taps change the groove" {
  tab = open_tab("/")
  tab.click("How to play")
  for words in ["it cuts", "it moves that beat", "it goes back", "won, a tap changes nothing"] {
    expect tab.has_text(role(:dialog), words)
  }
}

test "the help explains bending, and lists its keys" {
  tab = open_tab("/")
  tab.click("How to play")
  for words in ["press Bend", "give way", "Press Done", "Start or stop bending", "Stop bending"] {
    expect tab.has_text(role(:dialog), words)
  }
}

test "the help explains spinning from a lap" {
  tab = open_tab("/")
  tab.click("How to play")
  for words in [
    "Spin starts at that beat’s lap",
    "judges the whole groove",
    "press Done first",
    "a groove that wins always spins from the rim",
  ] {
    expect tab.has_text(role(:dialog), words)
  }
}
