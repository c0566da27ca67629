// The keyboard, with which the whole game can be played.
import widgets/shortcuts { Command }
import ./cursor
import ./edits
import ./hinting
import ./playback
import ./steering { steer }

pub type Action =
  | aim_out
  | aim_in
  | cut
  | step_back
  | bend
  | stop_bending
  | listen
  | spin
  | hint
  | undo
  | redo

pub const commands: List<Command<Action>> = [
  Command { id: :aim_out, label: "Aim or bend outward", keys: "up" },
  Command { id: :aim_in, label: "Aim or bend inward", keys: "down" },
  Command { id: :cut, label: "Cut or pick the next beat", keys: "right" },
  Command { id: :step_back, label: "Go back, or pick the beat before", keys: "left" },
  Command { id: :bend, label: "Start or stop bending", keys: "b" },
  Command { id: :stop_bending, label: "Stop bending", keys: "escape" },
  Command { id: :listen, label: "Listen to the tune", keys: "l" },
  Command { id: :spin, label: "Spin the disc", keys: "s" },
  Command { id: :hint, label: "Get a hint", keys: "h" },
  Command { id: :undo, label: "Undo", keys: "mod+z" },
  Command { id: :redo, label: "Redo", keys: "mod+shift+z" },
]

var listener = shortcuts.Listener()

// This is apart from `press_key` so that the proofs of app.stet's claims needn't look inside it.
fn action_for(event: KeyEvent) -> Action? { @listener.press(event, commands) }

pub fn press_key(event: KeyEvent) {
  chosen = action_for(event) else return

  // A key that's held down would start and stop the music, or bending, many times a second.
  if event.repeat and chosen is :listen | :spin | :bend { return }
  match chosen {
    :aim_out => steer(:outward)
    :aim_in => steer(:inward)
    :cut => steer(:forward)
    :step_back => steer(:backward)
    :bend => edits.toggle_bending()
    :stop_bending => if cursor.is_bending { edits.stop_bending() }
    :listen => playback.toggle_listening()
    :spin => playback.toggle_spinning()
    :hint => hinting.ask_for_hint()
    :undo => edits.undo_change()
    :redo => edits.redo_change()
  }
}
