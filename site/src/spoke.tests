import test_tabs { BrowserTab, css, open_tab }
import ./catalog { Grade }
import ./helpers/discs { Dial, answer, rings_from_1 }
import ./helpers/hearing { Listener }
import ./helpers/saving { open_with }
import ./helpers/screen { drawn_rings, status }
import ./helpers/steps { cut_by_keys, pick_in_score, spin_through }
import ./speaker { Speaker }

with test_tabs, Speaker = Listener {}

// The rings whose buttons can be pressed, counting from 1.
fn enabled_rings_from_1(tab: BrowserTab) -> List<Int> {
  List
    .filled_by(tab.count(css(".spoke button")), i => i + 1)
    .filter(ring => not tab.is_disabled(css(".spoke button:nth-child({ring})")))
}

test "on a phone, the buttons under the disc cut the next beat, or bend the picked one" {
  dial = Dial { rings: 9 }
  tab = open_tab("/?disc=carillon-2")
  tab.resize(390, 800)
  expect tab.texts(css(".spoke button")) == ["C", "E", "A", "F", "", "D", "", "", "E", ""]
  expect enabled_rings_from_1(tab) == [1, 2]
  expect tab.is_disabled("Cut to the gap on ring 5") and tab.is_disabled("Cut to the hub")
  tab.click("Cut to the E on ring 2")
  expect drawn_rings(tab, dial: dial) == [1] and enabled_rings_from_1(tab) == [1, 2, 3, 4]
  tab.click("Clear")
  cut_by_keys(tab, List.filled_by(40, beat => beat / 12))
  pick_in_score(tab, "lap 1, beat 3")
  expect enabled_rings_from_1(tab) == [1, 2, 3, 4, 5, 6]
  tab.click(css(".spoke button:nth-child(6)"))
  expect drawn_rings(tab, dial: dial) == rings_from_1(
    "2 4 6 4 2 1 1 1 1 1 1 1 / 3 5 7 5 3 2 2 2 2 2 2 2 / 4 6 8 6 4 3 3 3 3 3 3 3 / 5 7 9 7"
  )
  expect status(tab).ends_with("on ring 6. 18 other beats gave way.")
  expect not tab.overflows_horizontally(css("html"))
}

test "a finished groove has no spoke to show until it's bent, and a button bends even a won disc" {
  tab = open_with(answer[..22])
  tab.resize(390, 800)
  tab.click("Cut to the hub")
  expect drawn_rings(tab) == answer and tab.count(css(".spoke button")) == 0
  spin_through(tab)
  tab.click("Bend")
  expect enabled_rings_from_1(tab) == [5, 6]
    and tab.name_of(css(".spoke .picked")) == "Bend to the C on ring 6"
  tab.click("Bend to the gap on ring 5")
  expect drawn_rings(tab) == answer[..21] + [4, 6]
}

test "the spoke is right under the disc, with buttons of 32 px or more, on screens up to 600 px wide" {
  grade = each(Grade.all)
  tab = open_tab("/?disc={grade.name}-1")
  for width in [390, 600] {
    tab.resize(width, 800)
    disc = tab.bounding_box(css(".turntable"))
    for ring in 0..=grade.rings {
      box = tab.bounding_box(css(".spoke button:nth-child({ring + 1})"))
      expect box.width >= 32.0
        and box.height >= 32.0
        and 0.0 <= box.y - (disc.y + disc.height) <= 12.0
    }

    expect tab.bounding_box(css(".spoke .boss")).width >= 26.0
    expect tab.is_visible("Cut to the hub") and not tab.overflows_horizontally(css("html"))
  }

  tab.resize(601, 800)
  expect not tab.is_visible("Cut to the hub")
}
