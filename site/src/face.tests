import test_tabs { css, open_tab }
import ./helpers/discs { answer }
import ./helpers/steps { drag_through }

with test_tabs

test "studs fade once the groove has gone by inside them" {
  tab = open_tab("/")
  drag_through(tab, answer[..9])
  expect tab.texts(css(".passed")).sorted() == ["D", "E"]

  // The E is on the last beat's spoke, and a bend can reach it.
  tab.press("b")
  expect tab.texts(css(".passed")) == ["D"]
}

test "the room that's used up is shaded, from a lap behind the cutter out to the rim" {
  tab = open_tab("/")
  drag_through(tab, answer[..16])
  shade = (tab.attribute(css(".used-room"), "d") else "").replace("-0.0", "0.0")

  // It runs from the first ring to the sixth, both at three o'clock, and goes back along the rim.
  expect shade.starts_with("M380.0 0.0L") and shade.ends_with("L428.0 0.0Z")
  expect shade.contains("L140.0 0.0L428.0 0.0L")
}
