import site
import ./address  // Its task opens the disc that the address names.
import ./commands
import ./controls { EarSwitch, Steering, Tools, Transport }
import ./judging
import ./receipts
import ./score { Score }
import ./status { Status }
import ./foundry
import ./game
import ./hint { hint_for }
import ./masthead { Masthead }
import ./progress { Progress }
import ./saves
import ./solver
import ./speaker { Speaker }
import ./spin { Spin }
import ./spoke { Spoke }
import ./strays
import ./synthesizer { Synthesizer }
import ./turntable { Turntable }
import ./playback

const config = site.Config { base: "./" }

with Speaker = Synthesizer {}

// Only a spin of that very groove can record a win, once the browser's frames say that every beat
// from the rim has had its time, with no break in the sound.
claim before saves.save_event(puzzle, event) {
  if event is :spun(groove) {
    any Spin.is_over(ended, start, now, lag_ms) returned true {
      ended.puzzle.id == puzzle.id
        and ended.groove == groove
        and ended.first_beat == 0
        and was_a_frame(start)
        and was_a_frame(now)
        and had_no_break(start, now)
        and any Synthesizer.lag_ms returned reported { reported == lag_ms }
    }
  }
}

// No verdict shows before the last note has been heard, by the lag that the browser reported.
claim before judging.judge(spin) {
  any Spin.is_over(ended, start, now) returned true {
    identical(ended, spin)
      and was_a_frame(start)
      and was_a_frame(now)
      and any Synthesizer.lag_ms returned lag_ms { was_all_heard(ended, start, now, lag_ms) }
  }
}

// Nor is a spin judged unless it was played, from the same lap.
claim before judging.judge(spin) {
  any Synthesizer.play(cues: played) returned _ { played == spin.cues() }
}

// Nor if the sound broke off while it ran.
claim before judging.judge(spin) {
  any Spin.is_over(ended, start, now) returned true {
    identical(ended, spin) and had_no_break(start, now)
  }
}

// The synthesizer's count of breaks was the same at both of these frames.
spec fn had_no_break(start: F64, now: F64) -> Bool {
  any Synthesizer.check_for_breaks returned count {
    had_breaks(start, count) and had_breaks(now, count)
  }
}

spec fn had_breaks(time: F64, count: Int) -> Bool {
  any playback.unbroken_frame(breaks) returned frame {
    breaks == count and identical(frame, some(time))
  }
}

spec fn was_all_heard(spin: Spin, start: F64, now: F64, lag_ms: u32) -> Bool {
  every cue in spin.cues() { cue.delay_ms + lag_ms < (now - start).to_int_clamped() }
}

spec fn was_a_frame(time: F64) -> Bool {
  any Window.next_frame returned frame { identical(frame, time) }
}

// No hint is worked out until it has been recorded, unless the groove already wins.
claim before hint_for(puzzle, groove) {
  puzzle.is_won_by(groove) or any saves.save_event(hinted, event) returned _ {
    hinted.id == puzzle.id and event == :took_hint
  }
}

// Nothing else asks the solver, apart from the foundry as it makes a disc.
claim never uses solver.finish except [hint_for, foundry.cast]

// There's no other way to save anything about a disc. Settling only puts back what a receipt holds.
claim never uses Storage.set except [
  saves.save_event,
  saves.remember_disc,
  saves.set_by_ear,
  receipts.settle,
]

claim never uses Progress.apply except [saves.save_event]

view Page() {
  <title>"{game.puzzle.id.title()} · Cut the Spiral Groove"</title>
  <div
    class="page dark"
    on.keydown={commands.press_key(event)}
    on.pointerdown={strays.watch(event)}
  >
    <Masthead/>
    <main>
      <hgroup>
        <p>{game.puzzle.id.label()}</p>
        <h2>{game.puzzle.id.title()}</h2>
      </hgroup>
      <div class="stage"><Turntable/></div>
      <div class="panel">
        <Spoke/>
        <Steering/>
        <Status/>
        <Transport/>
        <Tools/>
        <Score/>
        <EarSwitch/>
      </div>
    </main>
  </div>
}
