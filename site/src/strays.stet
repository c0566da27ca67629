// The second half of a double click lands on whatever the first half uncovered. Such a press is
// stray, and mustn't change a groove or take a hint.

const stray_ms = 500.0

// When a press last opened another disc or closed a dialog. This goes by the events' own times,
// since casting a disc can hold up the next handler.
var uncovered_at: F64? = none

// A click goes by when its press began.
var was_last_press_stray = false

// Whatever opens another disc or closes a dialog calls this with its click.
pub fn expect_after(click: PointerEvent) {
  if not is_by_key(click) { @uncovered_at = click.time_stamp }
}

// The page calls this as each press begins, wherever it is.
pub fn watch(press: PointerEvent) { @was_last_press_stray = is_stray(press) }

pub fn is_stray(press: PointerEvent) -> Bool {
  @uncovered_at is some(time) and press.time_stamp - time <= stray_ms
}

// Every button that edits or hints is one of these, which ignores a stray press. The caller's style
// sheet reaches it only if it's given a class.
pub view EditButton(children: view(), on.use, ...button) {
  <button on.click={if is_by_key(event) or not @was_last_press_stray { on.use() }} ...>
    children()
  </button>
}

// A key can click a button or a link too, and that click has no count.
fn is_by_key(click: PointerEvent) -> Bool { click.click_count == 0 }
