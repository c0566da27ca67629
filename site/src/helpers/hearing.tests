// Reading back what the page has played.
import ../speaker { Cue, Speaker }

// It stands in for the synthesizer, so a test can read its calls, and needn't run in Chromium.
pub data Listener {}

pub Listener is Speaker {
  fn play(self, _cues: [Cue]) {}
  fn hush(self) {}
  fn lag_ms(self) -> u32 { 0 }
  fn check_for_breaks(self) -> Int { 0 }
  fn is_waking(self) -> Bool { false }
}
