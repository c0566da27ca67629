// Reading back what the page has played.
import ../speaker { Cue, Sound, Speaker }

// It stands in for the synthesizer, so a test can read its calls, and needn't run in Chromium.
pub data Listener {}

pub Listener is Speaker {
  fn play(self, _cues: [Cue]) {}
  fn hush(self) {}
  fn lag_ms(self) -> u32 { 0 }
  fn check_for_breaks(self) -> Int { 0 }
  fn is_waking(self) -> Bool { false }
}

// The cues of each call to play, from the one numbered `first` on.
fn cues_since(first: Size) -> List<Cue> {
  Speaker.play.calls[first..].flat_map(call => call.args.cues)
}

pub fn sounds_since(first: Size) -> List<Sound> { cues_since(first).map(cue => cue.sound) }

pub type Voice = chime | flute

// The letter and the time of each note that a voice has among some cues.
fn notes_of(voice: Voice, cues: [Cue]) -> List<(Text, Int)> {
  cues.filter_map(cue => match (voice, cue.sound) {
    (:chime, :chime(note)) | (:flute, :flute(note)) => (Text(note.letter), cue.delay_ms)
    else => none
  })
}

// One voice of the latest thing to be played, as a letter or a dash for each beat.
pub fn last_tune(voice: Voice, after_ms: Int = 0, beat_ms: Int = 320) -> Text {
  expect Speaker.play.calls.size > 0
  var beats = List<Text>()
  for (letter, delay_ms) in notes_of(voice, cues_since(Speaker.play.calls.size - 1)) {
    expect (delay_ms - after_ms) % beat_ms == 0
    expect beats.size <= (delay_ms - after_ms) / beat_ms
    while beats.size < (delay_ms - after_ms) / beat_ms { beats.push("–") }
    beats.push(letter)
  }

  beats.join("")
}

// One voice of all that has been played, with each note's time, as in "E 960, D 1600". Nothing but
// the two voices may have sounded.
pub fn timed_notes(voice: Voice) -> Text {
  expect sounds_since(0).all(sound => sound is :chime(_) | :flute(_))
  notes_of(voice, cues_since(0)).map(((letter, delay_ms)) => "{letter} {delay_ms}").join(", ")
}
