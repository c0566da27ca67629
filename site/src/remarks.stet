// What the page has had to say since the last pick or change. status.stet chooses among these.
import ./cursor
import ./gestures { Refusal }
import ./hint { Hint }

pub var refusal: Refusal? = none
pub var shown_hint: Hint? = none
pub var is_verdict_fresh = false

pub fn refuse(refusal: Refusal) { @refusal = refusal }
pub fn withdraw_refusal() { @refusal = none }

pub fn show_hint(hint: Hint) {
  withdraw_refusal()
  @shown_hint = hint
}

pub fn show_verdict() {
  forget()
  @is_verdict_fresh = true
}

// The aim is read out too, and is just as stale.
pub fn forget() {
  @refusal = none
  @shown_hint = none
  @is_verdict_fresh = false
  cursor.aim_at(none)
}
