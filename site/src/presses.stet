// The second half of a double click lands on whatever the first half uncovered. Such a press is
// stray, and mustn't change a groove or take a hint.

const stray_ms = 500.0

// When a press last opened another disc or closed a dialog. This goes by the events' own times,
// since casting a disc can hold up the next handler.
var uncovered_at: F64? = none
var was_last_press_stray = false

pub fn note_uncovering(click: PointerEvent) {
  if not is_by_key(click) { @uncovered_at = click.time_stamp }
}

pub fn is_stray(press: PointerEvent) -> Bool {
  @uncovered_at is some(time) and press.time_stamp - time <= stray_ms
}

pub fn note_press(press: PointerEvent) { @was_last_press_stray = is_stray(press) }

// A click goes by when its press began.
pub fn is_meant(click: PointerEvent) -> Bool { is_by_key(click) or not @was_last_press_stray }

// A key can click a button or a link too, and that click has no count.
fn is_by_key(click: PointerEvent) -> Bool { click.click_count == 0 }
