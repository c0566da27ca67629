// Taps on the disc. slips.tests has those that slip, and strays.tests those that are stray.
import test_tabs { css, open_tab }
import ./helpers/discs { answer, pinned_discs, rings_from_1, second_answer }
import ./helpers/hearing { Listener, last_tune }
import ./helpers/saving { open_with }
import ./helpers/screen { drawn_rings, marks_from_1, rings_true, status }
import ./helpers/steps {
  cut_by_keys, drag_along, drag_through, pick_in_score, point_to, spin_through, tap_site,
}
import ./speaker { Speaker }

with test_tabs

test "taps draw the groove, and the marks show where it can go next" {
  tab = open_tab("/")
  expect tab.count(css(".opening")) == 2
  tap_site(tab, 0, 1)
  expect tab.count(css(".opening")) == 4
  tap_site(tab, 1, 3)
  expect drawn_rings(tab) == [1, 3] and tab.count(css(".opening")) == 5
  point_to(tab, 2, 4)
  expect tab.attribute(css(".opening.aimed"), "transform") == "translate(162.8 -94.0)"
}

test "a tap that's refused says why, until the groove changes" {
  tab = open_tab("/")
  tap_site(tab, 0, 3)
  expect status(tab) == "That’s too far to swerve. The cutter moves two rings a beat at most."
  tap_site(tab, 0, 0)
  expect status(tab) == "Next is C, on lap 1, beat 2."
}

test "a stud rings when it's cut, and when it's tapped from afar" with Speaker = Listener {} {
  tab = open_tab("/")
  tap_site(tab, 0, 0)
  expect last_tune(:chime) == "E"
  tap_site(tab, 4, 3)
  expect last_tune(:chime) == "C"
}

test "a stud that the groove already passes through rings when it's tapped"
    with Speaker = Listener {} {
  tab = open_tab("/")
  drag_through(tab, answer[..4])
  tap_site(tab, 1, 0)
  expect last_tune(:chime) == "C"
}

test "every stud rings once when it's tapped, whatever that does to the groove"
    with Speaker = Listener {} {
  set_time_limit(2m)
  rings = each(answer[..16], answer)
  tab = open_tab("/")
  drag_through(tab, rings)
  for ring, row in pinned_discs()[0].rows {
    for spoke in 0..row.size {
      if row[spoke] == '.' { continue }
      sounds = Speaker.play.calls.size
      tap_site(tab, spoke, ring)
      expect Speaker.play.calls.size == sounds + 1 and last_tune(:chime) == row[spoke..spoke + 1]
      if drawn_rings(tab) != rings { tab.press("ctrl+z") }
    }
  }
}

test "a tap on the groove of a won disc only rings, and goes back once the disc isn't won"
    with Speaker = Listener {} {
  tab = open_tab("/")
  cut_by_keys(tab, answer)
  spin_through(tab)
  sounds = Speaker.play.calls.size
  tap_site(tab, 1, 0)
  expect Speaker.play.calls.size == sounds + 1 and last_tune(:chime) == "C"
  expect drawn_rings(tab) == answer and status(tab) == rings_true
  tab.click("Back")
  tap_site(tab, 1, 0)
  expect Speaker.play.calls.size == sounds + 2 and last_tune(:chime) == "C"
  expect drawn_rings(tab) == [0, 0]
}

test "a tap on a far stud isn't refused, but one on a far gap or a stud that's out of reach is"
    with Speaker = Listener {} {
  tab = open_tab("/")
  tap_site(tab, 4, 3)
  expect last_tune(:chime) == "C" and status(tab).starts_with("Listen to the tune.")
  tap_site(tab, 4, 0)
  expect status(tab).starts_with("The groove goes clockwise")
  tap_site(tab, 0, 4)
  expect last_tune(:chime) == "E" and status(tab).starts_with("That’s too far to swerve.")
  expect drawn_rings(tab) == []
}

test "no tap changes a disc that shows as won, and each of its studs rings once"
    with Speaker = Listener {} {
  set_time_limit(2m)
  rows = pinned_discs()[0].rows
  tab = open_tab("/")
  cut_by_keys(tab, answer)
  spin_through(tab)
  tab.reload()
  screen = tab.screen()
  for ring in -1..=6 {
    for spoke in 0..12 {
      stud = if rows.get(ring) is some(row) { row[spoke..spoke + 1].replace(".", "") } else { "" }
      sounds = Speaker.play.calls.size
      tap_site(tab, spoke, ring)
      expect drawn_rings(tab) == answer and tab.screen() == screen
      expect Speaker.play.calls.size == sounds + stud.size
        and (stud == "" or last_tune(:chime) == stud)
    }
  }
}

// How the refusal of a tap on a stud begins, by the rules. Only the next beat and the last can be
// refused.
fn refusal_of_stud(rings: [Int], spoke: Int, ring: Int) -> Str? {
  for beat in [rings.size - 1, rings.size] {
    from = rings.get(beat - 1) else -1
    if beat < 0 or beat % 12 != spoke or from == 6 { continue }

    // On the last beat's spoke, a tap on an earlier lap goes back to it.
    if beat < rings.size and rings.get(beat - 12) == ring { return none }
    if ring <= (rings.get(beat - 12) else -1) { return "The groove can’t cross itself." }
    if (ring - from).abs() > 2 { return "That’s too far to swerve." }
  }

  none
}

test "a tapped stud is refused only where the cutter was asked to go, and is told why it can't"
    with Speaker = Listener {} {
  set_time_limit(2m)
  rings = answer[..each(0, 3, 14, 23)]
  tab = open_tab("/")
  cut_by_keys(tab, rings)
  for ring, row in pinned_discs()[0].rows {
    for spoke in 0..row.size {
      if row[spoke] == '.' { continue }
      tap_site(tab, spoke, ring)
      if refusal_of_stud(rings, spoke, ring) is some(reason) {
        expect status(tab).starts_with(reason) and tab.count(css(".refused")) == 1
      } else {
        expect tab.texts(css(".refused")) == []
      }

      if drawn_rings(tab) != rings { tab.press("ctrl+z") }
    }
  }
}

test "a tap on the picked beat's spoke moves it, and one on the groove picks" {
  bent = rings_from_1("1 1 1 1 1 1 2 1 3 4 4 5 / 5 6 5 6 5 5 4 2 4 6 hub")
  tab = open_with(answer)
  pick_in_score(tab, "lap 2, beat 8")
  tap_site(tab, 7, 1)
  expect drawn_rings(tab) == bent
    and marks_from_1(tab, "gave-way") == [(8, 1), (9, 3), (7, 4), (9, 4)]
  tab.press("up")
  tap_site(tab, 4, 3)
  expect status(tab) == "There’s no room to bend it that far."
  tap_site(tab, 7, 0)
  expect status(tab) == "Bending lap 1, beat 8, at the D on ring 1."
  expect drawn_rings(tab) == bent and tab.count(css(".gave-way")) == 0
  tab.click("Undo")
  expect drawn_rings(tab) == answer and tab.is_disabled("Undo")
}

test "a tap doesn't bend a disc that shows as won, but a key or a drag does, and that must be spun"
    with Speaker = Listener {} {
  tab = open_with(answer)
  spin_through(tab)
  pick_in_score(tab, "lap 1, beat 6")
  tap_site(tab, 5, 1)
  expect drawn_rings(tab) == answer and tab.count(css(".turntable.won")) == 1
  expect status(tab) == "Bending lap 1, beat 6, at the gap on ring 1."
  if each(false, true) { tab.press("down") } else { drag_along(tab, 5, [0, 1]) }
  expect drawn_rings(tab) == second_answer
  for is_spun in [false, true] {
    if is_spun { spin_through(tab) }
    expect (tab.count(css(".turntable.won")) == 1) == is_spun
      and tab.is_visible("Restore win") != is_spun
    tab.click("Discs")
    expect tab.count(css(".star")) == 1

    // This closes the cabinet, and leaves the bend alone.
    tab.press("escape")
  }

  expect status(tab) == rings_true and tab.is_visible("Done")
}

test "while bending, every stud rings once when it's tapped, and no tap cuts or goes back"
    with Speaker = Listener {} {
  set_time_limit(2m)
  rows = pinned_discs()[0].rows
  tab = open_with(answer[..16])
  for ring in -1..=6 {
    for spoke in [2, 3, 4] {
      pick_in_score(tab, "lap 1, beat 3")
      sounds = Speaker.play.calls.size
      tap_site(tab, spoke, ring)
      moves = spoke == 2 and ring is 1..=3
      is_stud = rows.get(ring) is some(row) and row[spoke] != '.'
      expect Speaker.play.calls.size == sounds + if moves or is_stud { 1 } else { 0 }
      expect (status(tab) == "There’s no room to bend it that far.") == (spoke == 2 and ring >= 5)
      if moves {
        expect drawn_rings(tab)[2] == ring
        tab.press("ctrl+z")
      }

      expect drawn_rings(tab) == answer[..16] and tab.is_visible("Done")
    }
  }
}
