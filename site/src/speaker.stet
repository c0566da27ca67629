// What the page asks to be heard. The synthesizer is behind a port, so that tests can listen in.
import ./disc { Note, Tune }

pub type Sound =
  | chime(Note)    // A stud, as the groove strikes it.
  | flute(Note)    // The original tune.
  | sparkle(Note)  // A chime an octave up.
  | scratch        // The cutter, on bare bronze.

pub data Cue { sound: Sound, delay_ms: Int = 0 }

pub port Speaker {
  play(cues: [Cue])

  // Fades out all that's sounding, and drops all that's still to come.
  hush()

  // How long a sound takes to be heard, as the browser reports it just now, or 0 if it doesn't.
  lag_ms() -> u32

  // Breaks off the sound if the browser has just paused it, and gives how many times it has broken
  // off, for that or because the page was left. A break drops all that was sounding or to come.
  check_for_breaks() -> Int

  // Whether, at that check, what was just played was waiting for paused sound to come back. It soon
  // does, or else that's another break.
  is_waking() -> Bool
}

// The cues for the beats of a tune from `first` up to `end`, the first of them after `delay_ms`.
pub fn cues_for(
  tune: Tune,
  voice: pure fn(Note) -> Sound,
  first: Int,
  end: Int,
  beat_ms: Int,
  delay_ms: Int,
) -> List<Cue> {
  require beat_ms > 0

  // Each note has a cue on its beat, and there are no others.
  claim every beat in first..end {
    if tune.note_on(beat) is some(note) {
      any cue in result {
        cue.sound == voice(note) and cue.delay_ms == delay_ms + (beat - first) * beat_ms
      }
    }
  }

  claim every cue in result {
    any beat in first..end {
      tune.note_on(beat) is some(note)
        and cue.sound == voice(note)
        and cue.delay_ms == delay_ms + (beat - first) * beat_ms
    }
  }

  claim every later in 0..result.size {
    every earlier in 0..later { result[earlier].delay_ms < result[later].delay_ms }
  }

  claim result.size == range_list(first, end).count(beat => tune.note_on(beat) is not none)
  claim every cue in result {
    delay_ms <= cue.delay_ms < delay_ms + (end - first) * beat_ms
  }

  var cues = List<Cue>()
  for beat in first..end {
    if tune.note_on(beat) is some(note) {
      cues.push(Cue { sound: voice(note), delay_ms: delay_ms + (beat - first) * beat_ms })
    }
  }

  cues
}
