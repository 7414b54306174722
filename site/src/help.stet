// How to play, and the keyboard's shortcuts.
import icons { Icon }
import widgets/dialog
import widgets/shortcuts { Command }
import ./game
import ./hand
import ./history

pub type Shortcut = go | dock | undo | redo | help

pub const commands: List<Command<Shortcut>> = [
  Command { id: :go, label: "Launch, pause or resume", keys: "l" },
  Command { id: :dock, label: "Go back to the dock", keys: "d" },
  Command { id: :undo, label: "Undo, in the dock or while paused", keys: "mod+z" },
  Command { id: :redo, label: "Redo, in the dock or while paused", keys: "mod+shift+z" },
  Command { id: :help, label: "How to play", keys: "?" },
]

var listener = shortcuts.Listener()
var is_open = false

pub fn press_key(event: KeyEvent) {
  shortcut = @listener.press(event, commands) else return
  if event.repeat { return }
  match shortcut {
    :go => game.go_or_pause()
    :dock => game.return_to_dock()
    :undo => history.undo()
    :redo => history.redo()
    :help => open()
  }
}

fn open() {
  game.pause()
  hand.let_go()
  @is_open = true
}

pub view HelpButton() {
  <button class="ghost icon" aria-label="How to play" on.click={open()}>
    <Icon name={icons.circle_question_mark}/>
  </button>
}

pub view Help() {
  if @is_open {
    <dialog.Dialog class="help" aria-label="The rules" on.close={@is_open = false}>
      <h2>"How to play"</h2>
      <p>
        "Each passenger wakes in a different year, and stays up for two or three. They leave only if "
        "the ship gets inside their own world's ring in that time."
      </p>
      <dl class="legend">
        <dt>"The line"</dt>
        <dd>
          "is just what the ship will fly. It takes a passenger's color for their waking years."
        </dd>
        <dt>"A band"</dt>
        <dd>"is the stretch of its orbit that their world covers in those years."</dd>
        <dt>"A bead"</dt>
        <dd>
          "is the ship at its nearest, and the world is drawn and dated at that same moment. A small "
          "dot is where the world is today."
        </dd>
        <dt>"Dragging"</dt>
        <dd>
          "a bead, or any of the line, turns the dials for you and tries to keep the earlier stops. "
          "Escape puts it back."
        </dd>
        <dt>"Gravity"</dt>
        <dd>
          "adds speed if you pass behind a world, and steals it if you pass in front. If a bead "
          "won't reach, try the other side of the world before it."
        </dd>
        <dt>"The piano"</dt>
        <dd>
          "is your one small correction. Plan it in the dock, or decide on the way. In flight, Undo "
          "and Redo can't bring it back once it's thrown, or set it for a date that has passed."
        </dd>
      </dl>
      <shortcuts.Sheet commands={commands}/>
      <button class="primary" on.click={@is_open = false}>"Got it"</button>
    </dialog.Dialog>
  }
}
