// All of the game's own keys.
import widgets/shortcuts { Command }
import ../game
import ../help
import ../history
import ./hand

pub type Shortcut = go | dock | undo | redo | help

pub const commands: List<Command<Shortcut>> = [
  Command { id: :go, label: "Launch, pause or resume", keys: "l" },
  Command { id: :dock, label: "Go back to the dock", keys: "d" },
  Command { id: :undo, label: "Undo, in the dock or while paused", keys: "mod+z" },
  Command { id: :redo, label: "Redo, in the dock or while paused", keys: "mod+shift+z" },
  Command { id: :help, label: "How to play", keys: "?" },
]

var listener = shortcuts.Listener()

pub fn press_key(event: KeyEvent) {
  // Escape is only for a drag, so the help tells of it there, and not in this list.
  if event.key == "Escape" { return hand.cancel() }

  shortcut = @listener.press(event, commands) else return
  if event.repeat { return }
  match shortcut {
    :go => game.go_or_pause()
    :dock => game.return_to_dock()
    :undo => history.undo()
    :redo => history.redo()
    :help => help.open()
  }
}
