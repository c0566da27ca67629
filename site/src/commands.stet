// The keyboard, with which the whole game can be played.
import widgets/shortcuts { Command }
import ./game
import ./playback

pub type Action = aim_out | aim_in | cut | step_back | listen | spin | hint | undo | redo

pub const commands: List<Command<Action>> = [
  Command { id: :aim_out, label: "Aim outward", keys: "up" },
  Command { id: :aim_in, label: "Aim inward", keys: "down" },
  Command { id: :cut, label: "Cut the next beat", keys: "right" },
  Command { id: :step_back, label: "Go back a beat", keys: "left" },
  Command { id: :listen, label: "Listen to the tune", keys: "l" },
  Command { id: :spin, label: "Spin the disc", keys: "s" },
  Command { id: :hint, label: "Get a hint", keys: "h" },
  Command { id: :undo, label: "Undo", keys: "mod+z" },
  Command { id: :redo, label: "Redo", keys: "mod+shift+z" },
]

var listener = shortcuts.Listener()

// This is apart from `press_key` so that the proofs of app.stet's claims needn't look inside it.
fn action_for(event: KeyEvent) -> Action? { @listener.press(event, commands) }

pub fn press_key(event: KeyEvent) {
  chosen = action_for(event) else return

  // A key that's held down would start and stop the music many times a second.
  if event.repeat and chosen is :listen | :spin { return }
  match chosen {
    :aim_out => game.steer(-1)
    :aim_in => game.steer(1)
    :cut => game.cut_as_aimed()
    :step_back => game.step_back()
    :listen => playback.toggle_listening()
    :spin => playback.toggle_spinning()
    :hint => game.ask_for_hint()
    :undo => game.undo_change()
    :redo => game.redo_change()
  }
}
