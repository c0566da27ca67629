// The save as it is in the browser's storage, mended if it's damaged. The page reads and changes it
// through saves.stet.
import storage
import widgets/toasts
import ./progress { Progress }
import ./salvage

const slot_key = "spiral-groove"

live as_json = storage.slot(slot_key, Progress())

// JSON is read whole or not at all, so a damaged save is read from its text.
live as_text = storage.slot(slot_key, "", from_text: as_written)

fn as_written(text: Str) -> Text? { text }

// The damaged text that was last mended. It's still in storage if that couldn't be saved, but then
// `as_json` has all that's been played since.
var mended_text: Text? = none

live needs_mending =
  @as_json.is_unreadable and not (@as_json.has_failed and @as_text.value == @mended_text)

pub live progress = if @needs_mending {
  salvage.progress_in(@as_text.value)
} else {
  @as_json.value
}

// Whether the last change couldn't be saved.
pub live has_failed = @as_json.has_failed

// Damaged text is copied to "spiral-groove.unread" before it's saved over.
pub fn change<R: Owned>(make_change: pure fn(edit Progress) -> R) -> R {
  // A tab that was frozen may not have heard of the damage.
  read_again()
  if @needs_mending {
    @mended_text = @as_text.value
    @as_json.set(salvage.progress_in(@as_text.value))
  }

  @as_json.change(make_change)
}

pub fn read_again() {
  @as_json.read_again()
  @as_text.read_again()
}

task tell_of_damage {
  run while @needs_mending or @mended_text is not none

  toasts.show("Some saved progress couldn’t be read.", kind: :warning, duration: 0s)
}
