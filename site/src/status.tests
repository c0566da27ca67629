import test_tabs { BrowserTab, css, open_tab, wait }
import ./helpers/discs { answer, rings_from_1 }
import ./helpers/hearing { Listener }
import ./helpers/saving { open_with }
import ./helpers/screen { drawn_rings, rings_true, status, two_voices }
import ./helpers/steps { cut_by_keys, drag_through, point_to, spin_through, tap_site }
import ./speaker { Speaker }

with test_tabs

test "the advice says when the next note is out of reach, but not by ear" {
  tab = open_tab("/")
  drag_through(tab, answer[..10] + [1, 1])
  expect status(tab)
    == "The tune needs E on lap 2, beat 1, and the cutter can’t reach one. Go back, and try another way."
  tab.click("Play by ear")
  expect status(tab) == "Next is a note, on lap 2, beat 1."
}

test "at a dead end, the advice, the verdict and the hint each have their say"
    with Speaker = Listener {} {
  tab = open_tab("/")
  cut_by_keys(tab, rings_from_1("1 1 1 1 1 1 2 3 5 4 4 5 / 5 6 5 6 5 5 5 5"))
  expect status(tab)
    == "The tune needs D on lap 2, beat 9, and the cutter can’t reach one. Go back, and try another way."
  spin_through(tab)
  expect status(tab) == "So far it plays the tune. Carry on to the hub."
  tab.click("Hint")
  expect status(tab) == "There’s no way to win once lap 1, beat 9 goes to the D on ring 5."
}

// The advice, the styles that it has, and the links to other discs that are beside it.
fn status_line(tab: BrowserTab) -> (Text, List<Text>, List<Text>) {
  styles: List<Text> = ["won", "refused"]
  (
    status(tab),
    styles.filter(name => tab.count(css(".advice.{name}")) > 0),
    tab.texts(css("nav a")),
  )
}

test "on a won disc, each message has its own style, and only a spin hides the links onward"
    with Speaker = Listener {} {
  onward: List<Text> = ["Next disc", "Try a reel"]
  refusal = "There’s no room to bend it that far."
  spinning = "From lap 2. {two_voices}"
  tab = open_with(answer)
  spin_through(tab)
  expect status_line(tab) == (rings_true, ["won"], onward)
  tab.press("b")
  expect status_line(tab) == ("Bending lap 2, beat 10, at the C on ring 6.", [], onward)
  tab.press("down")
  expect status_line(tab) == (refusal, ["refused"], onward)
  tab.press("s")
  expect status_line(tab) == (spinning, [], [])
  tab.press("s")
  expect status_line(tab) == (refusal, ["refused"], onward)
  tab.press("s")
  expect status_line(tab) == (spinning, [], [])
  wait(5s)
  expect status_line(tab) == (rings_true, ["won"], onward)
}

test "a press that changes nothing takes a refusal away, unless the player is bending"
    with Speaker = Listener {} {
  is_bending = each(false, true)
  tab = open_with(answer[..3])
  if is_bending { tab.press("b") }

  // These are a far stud, a place outside the rings, and a drag from the cutter that gets nowhere.
  for press in 0..3 {
    tap_site(tab, 2, 6)
    refusal = status_line(tab)
    expect refusal.1 == ["refused"]
    match press {
      0 => tap_site(tab, 7, 0)
      1 => tap_site(tab, 2, -1)
      else => {
        point_to(tab, 2, 1)
        tab.pointer_down()
        point_to(tab, 2, 2)
        tab.pointer_up()
      }
    }

    expect drawn_rings(tab) == answer[..3]
    expect status_line(tab)
      == if is_bending { refusal } else { ("Next is G, on lap 1, beat 4.", [], []) }
  }
}

test "a hint that's showing when another tab wins the disc stays, styled as the win"
    with Speaker = Listener {} {
  hint = "There’s nothing left to cut. Spin the disc."
  (tab, other) = (open_with(answer), open_tab("/"))
  tab.press("h")
  expect status_line(tab) == (hint, [], [])
  spin_through(other)
  expect status_line(tab) == (hint, ["won"], ["Next disc", "Try a reel"])
}
