// The browser's sound: starting it, and breaking it off when it's paused or the page is left.
// instruments.stet makes the sounds themselves.
import browser
import ./instruments { Rig }
import ./speaker { Cue, Speaker }

// How long the browser is given to start the sound.
const wake_time = 2s

// A browser allows sound only after a click or a key press, so this is built for the first note.
var built_rig: Rig? = none

// Sound that has never run isn't paused unless the browser says so, since it may have none at all.
type Flow = never_ran | running | paused

var flow = Flow.never_ran
var break_count = 0

pub data Synthesizer {}

pub Synthesizer is Speaker {
  fn play(self, cues: [Cue]) { schedule(cues) }

  fn hush(self) {
    if edit synthesizer.built_rig is some(rig) { rig.fade_out() }
  }

  fn lag_ms(self) -> u32 { reported_lag_ms() }

  fn check_for_breaks(self) -> Int {
    break_off_if_paused()
    synthesizer.break_count
  }

  fn is_waking(self) -> Bool { synthesizer.flow == :paused and give_up_unless_woken.running }
}

fn reported_lag_ms() -> u32 {
  context = @built_rig?.context else return 0
  if not context.supports("outputLatency") { return 0 }
  u32.of((1000.0 * context.output_latency).round().to_int() else 0) else 0
}

fn schedule(cues: [Cue]) {
  // A finger's first drag doesn't count until it's lifted. Its notes would pile up and sound at
  // once.
  if window.supports("UserActivation") and not window.navigator.user_activation.has_been_active {
    return
  }

  if @built_rig is none and window.supports("AudioContext") { @built_rig = Rig(AudioContext()) }
  break_off_if_paused()
  if @flow != :running and @built_rig?.context is some(context) {
    ask_for_sound(context)
    give_up_unless_woken()
  }

  if edit @built_rig is some(rig) { rig.play(cues) }
}

action ask_for_sound(context: AudioContext) {
  overlap if running

  await context.resume() catch _ { return }
}

// If the sound doesn't start, the notes that are waiting for it mustn't come out later.
action give_up_unless_woken() {
  restart if running

  await sleep(wake_time)
  break_off_if_paused()
  match @flow {
    :never_ran => drop_sound()
    :paused => break_off()
    :running => {}
  }
}

// This brings `flow` up to date. A phone suspends the sound for a call, or while the page is out of
// sight. The browser's event for that comes a little later, so the page doesn't only wait for it.
fn break_off_if_paused() {
  state = @built_rig?.context.state
  if state == :running {
    @flow = :running
  } else if @flow == :running or (@flow == :never_ran and state == :interrupted) {
    @flow = :paused
    break_off()
  }
}

fn break_off() {
  drop_sound()
  @break_count += 1
}

fn drop_sound() {
  if edit @built_rig is some(rig) { rig.cut_off() }
}

// A hidden tab has no frames in which to notice a pause.
task watch_for_pauses {
  run while @built_rig is not none

  context = @built_rig?.context else return
  loop {
    await context.next_statechange()
    break_off_if_paused()
  }
}

task watch_for_leaving {
  loop {
    await Window.wait_for(["pagehide"])
    break_off()
  }
}
