// The second half of a double click, which lands on whatever the first half uncovered.
import test_tabs { BrowserTab, css, open_blank_tab, wait }
import ./helpers/discs { answer, ring_by_ring }
import ./helpers/hearing { Listener }
import ./helpers/saving { begun, open_with, saved_record, store_save, won }
import ./helpers/screen { drawn_rings, status }
import ./helpers/steps { point_to, press_keys, tap_site }
import ./speaker { Speaker }

with test_tabs, Speaker = Listener {}

// A place in the window, in pixels.
data Pixel { x: F64, y: F64 }

fn middle_of(tab: BrowserTab, target: Str) -> Pixel {
  box = tab.bounding_box(target)
  Pixel { x: box.x + box.width / 2.0, y: box.y + box.height / 2.0 }
}

// Presses whatever is at a place.
fn press_at(tab: BrowserTab, at: Pixel, is_touch: Bool = false) {
  layer = css(if tab.count(css("dialog")) > 0 { "dialog" } else { ".page" })
  box = tab.bounding_box(layer)
  if is_touch {
    tab.finger_down(layer, at.x - box.x, at.y - box.y)
    tab.finger_up()
  } else {
    tab.point_at(layer, at.x - box.x, at.y - box.y)
    tab.pointer_down()
    tab.pointer_up()
  }
}

// Leaves 20 beats on a disc, goes to another, and finds the first one's picture in the cabinet.
fn find_in_cabinet(tab: BrowserTab, key: Str) -> Pixel {
  store_save(tab, [(key, begun(ring_by_ring(20)))])
  tab.visit("/?disc={key}")
  tab.visit("/?disc=reel-1")
  tab.click("Discs")
  middle = middle_of(tab, css(`a[href="` + "?disc={key}" + `"] > svg`))

  // The very middle of lullaby-3's is over the border between the rim and ring 1.
  Pixel { ..middle, y: middle.y + 2.0 }
}

test "a double click or a double tap on a disc in the cabinet opens it with its whole groove" {
  set_time_limit(2m)
  (key, width, height, is_touch) =
    each(("lullaby-3", 1366, 768, false), ("lullaby-6", 390, 844, true))
  tab = open_blank_tab()
  if is_touch { tab.add_touch_screen() }
  tab.resize(width, height)
  picture = find_in_cabinet(tab, key)
  press_at(tab, picture, is_touch: is_touch)
  wait(each(60ms, 250ms, 400ms))
  press_at(tab, picture, is_touch: is_touch)
  expect tab.address() == "/?disc={key}" and drawn_rings(tab) == ring_by_ring(20)
  tab.reload()
  expect drawn_rings(tab) == ring_by_ring(20)
}

test "after a click in the cabinet, a later click is an ordinary tap, and a key acts at once" {
  tab = open_blank_tab()
  tab.resize(1366, 768)
  picture = find_in_cabinet(tab, "lullaby-3")
  press_at(tab, picture)
  if each(false, true) {
    wait(700ms)
    press_at(tab, picture)
    expect drawn_rings(tab) == ring_by_ring(2)
  } else {
    wait(100ms)
    tab.press("left")
    expect drawn_rings(tab) == ring_by_ring(19)
  }
}

// Every press that opens another disc or closes a dialog.
type Uncovering = other_disc | same_disc | close_button | outside_dialog | next_disc | harder_disc

// On a phone, which has the most controls, this makes such a press, and gives the disc that's open.
fn uncover(tab: BrowserTab, way: Uncovering) -> Text {
  tab.add_touch_screen()
  tab.resize(390, 1400)
  store_save(tab, [
    ("lullaby-1", won(answer)),
    ("lullaby-2", begun([0, 0, 0])),
    ("reel-1", begun([0, 0, 0])),
  ])
  tab.visit("/?disc=lullaby-1")

  // A disc that stays open offers Undo, Redo, Restore win and Go back there too.
  if way is :same_disc | :close_button | :outside_dialog {
    press_keys(tab, "left ".repeat(15) + "up up right right ctrl+z h")
    expect tab.is_visible("Go back there") and tab.is_visible("Restore win")
    tab.click(if way == :same_disc { "Discs" } else { "How to play" })
  }

  match way {
    :other_disc => for target in ["Discs", css(`li > a[href="?disc=reel-1"]`)] { tab.click(target) }
    :same_disc => tab.click(css("a[aria-current]"))
    :close_button => tab.click("Close")
    :outside_dialog => press_at(tab, Pixel { x: 2.0, y: 2.0 })
    :next_disc => tab.click("Next disc")
    :harder_disc => tab.click("Try a reel")
  }

  expect tab.count(css("dialog")) == 0
  tab.address().replace("/?disc=", "")
}

// The buttons are found on the page, so one that's added later is tried too.
test "for half a second, no press on the disc or on any button changes a groove or takes a hint" {
  set_time_limit(4m)
  tab = open_blank_tab()
  key = uncover(tab, each(Uncovering.same_disc, Uncovering.next_disc))
  (before, hinted) = (saved_record(tab, key: key), tab.count(css(".pointer")))
  buttons = css("main button:enabled:not(.beat:nth-child(n + 3))")
  wait(499ms)
  for is_bending in [false, true] {
    if tab.is_visible("Done") != is_bending { tab.press("b") }
    for ring in 0..3 {
      for spoke in 0..4 { tap_site(tab, spoke, ring) }
    }

    point_to(tab, 0, 0)
    tab.pointer_down()
    for ring in 1..3 { point_to(tab, 0, ring) }
    tab.pointer_up()
    expect saved_record(tab, key: key) == before

    // The list is read afresh each time, since a press may move the buttons.
    var i = 0
    while tab.bounding_boxes(buttons).get(i) is some(box) {
      at = Pixel { x: box.x + box.width / 2.0, y: box.y + box.height / 2.0 }
      press_at(tab, at, is_touch: is_bending)
      expect saved_record(tab, key: key) == before and tab.count(css(".pointer")) <= hinted
      i += 1
    }

    expect i > 10
    if tab.count(css(".needle")) > 0 { tab.press("s") }
  }
}

test "a press goes by when it begins, however long it's held, and acts after half a second" {
  set_time_limit(2m)
  tab = open_blank_tab()
  key = uncover(tab, each(Uncovering.all))
  before = saved_record(tab, key: key).draft
  wait(499ms)
  tab.hover("Back")
  tab.pointer_down()
  wait(2ms)
  tab.pointer_up()
  expect saved_record(tab, key: key).draft == before
  tab.click("Back")
  expect saved_record(tab, key: key).draft == before[..before.size - 1]
}

test "straight after such a press, a key works any button, and Listen takes a press" {
  tab = open_with([0, 0, 0])
  for label in ["Discs", "Close", "Listen", "Stop", "Back"] { tab.click(label) }
  expect drawn_rings(tab) == [0, 0, 0]
  tab.press_in("Back", each("enter", "space"))
  tab.press("h")
  expect drawn_rings(tab) == [0, 0] and tab.count(css(".pointer")) == 1
}

test "a press acts at once after a key has closed a dialog or opened a disc" {
  tab = open_with([0, 0, 0], key: "lullaby-2")
  tab.click("Discs")
  match each(none, "Close", css(`a[href="?disc=lullaby-1"]`)) {
    some(target) => tab.press_in(target, "enter")
    none => tab.press("escape")
  }

  tab.click("Hint")
  expect tab.count(css(".pointer")) == 1
}

test "a stray press on the disc stops a spin, and Bend takes one though Back doesn't" {
  tab = open_with(answer[..8])
  tab.set_frame_rate(10)
  for label in ["Spin", "How to play"] { tab.click(label) }
  wait(1s)
  tab.click("Close")
  wait(100ms)
  expect tab.count(css(".needle")) == 1 and Speaker.hush.calls.size == 0
  tap_site(tab, 1, 0)
  expect tab.count(css(".needle")) == 0 and drawn_rings(tab) == answer[..8]

  for label in ["How to play", "Close"] { tab.click(label) }
  wait(499ms)
  for label in ["Bend", "Back"] { tab.click(label) }
  expect status(tab) == "Bending lap 1, beat 8, at the C on ring 3."
  expect drawn_rings(tab) == answer[..8]
}
