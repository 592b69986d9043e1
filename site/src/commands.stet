// The keyboard's shortcuts.
import widgets/menus
import widgets/shortcuts { Command }
import ./playback { Unit }
import ./workbench

pub type Action =
  | forward(Unit)
  | back(Unit)
  | watch_line
  | play_frames
  | rewind
  | swap_picture
  | go_to_trip
  | go_to_far_end
  | deselect
  | remove
  | undo
  | redo
  | help

pub const commands: List<Command<Action>> = [
  Command { id: :forward(:step), label: "Next step", keys: "." },
  Command { id: :back(:step), label: "Previous step", keys: "," },
  Command { id: :forward(:line), label: "Next line", keys: "j" },
  Command { id: :back(:line), label: "Previous line", keys: "k" },
  Command { id: :forward(:frame), label: "Next frame", keys: "]" },
  Command { id: :back(:frame), label: "Previous frame", keys: "[" },
  Command { id: :watch_line, label: "Watch this line", keys: "w" },
  Command { id: :play_frames, label: "Play or pause the frames", keys: "p" },
  Command { id: :rewind, label: "Rewind", keys: "r" },
  Command { id: :swap_picture, label: "Swap the selected sprite's picture", keys: "s" },
  Command { id: :go_to_trip, label: "Go to the selected sprite's trip", keys: "t" },
  Command { id: :go_to_far_end, label: "Go to the far end of its path", keys: "f" },
  Command { id: :deselect, label: "Select no sprite", keys: "escape" },
  Command {
    id: :remove,
    label: "Remove the focused row's sprite, or else the selected one",
    keys: "delete",
  },
  Command { id: :undo, label: "Undo", keys: "mod+z" },
  Command { id: :redo, label: "Redo", keys: "mod+shift+z" },
  Command { id: :help, label: "Show these keys", keys: "?" },
]

var listener = shortcuts.Listener()
pub var shows_help = false

pub fn press(event: KeyEvent) {
  // Nothing here is typed into. A <select> counts as a text field, and would keep the letters to
  // find its options by. One that's open still does, since the page doesn't hear those keys.
  chosen = @listener.press(KeyEvent { ..event, in_text_field: false }, commands) else return
  match chosen {
    :forward(unit) => playback.forward(unit)
    :back(unit) => playback.back(unit)
    :watch_line => playback.watch_line()
    :play_frames => playback.play_or_pause(:frame)
    :rewind => playback.rewind()
    :swap_picture => menus.open_menu("picture")
    :go_to_trip => Window.focus("trip")
    :go_to_far_end => Window.focus("far-end")
    :deselect => workbench.select(none)
    :remove => workbench.remove(workbench.selected else return)
    :undo => workbench.undo_change()
    :redo => workbench.redo_change()
    :help => @shows_help = true
  }
}

pub fn show_help(is_shown: Bool) { @shows_help = is_shown }
