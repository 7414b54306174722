// How to play.
import icons { Icon }
import widgets/dialog
import widgets/shortcuts
import ./input/dialogs
import ./input/keys

live sheet = dialogs.opener()

pub fn open() { @sheet.open() }

pub view HelpButton() {
  <button class="ghost icon" aria-label="How to play" on.click={open()}>
    <Icon name={icons.circle_question_mark}/>
  </button>
}

pub view Help() {
  if @sheet.is_open {
    <dialog.Dialog class="help" aria-label="The rules" on.close={@sheet.close()}>
      <h2>"How to play"</h2>
      <p>
        "Each passenger wakes in a different year, and stays up for two or three. They leave only if "
        "the ship gets inside their own world's ring in that time."
      </p>
      <dl class="legend">
        <dt>"The line"</dt>
        <dd>
          "is just what the ship will fly. It takes a passenger's color for their waking years."
        </dd>
        <dt>"A band"</dt>
        <dd>"is the stretch of its orbit that their world covers in those years."</dd>
        <dt>"A bead"</dt>
        <dd>
          "is the ship at its nearest, and the world is drawn and dated at that same moment. A small "
          "dot is where the world is today."
        </dd>
        <dt>"Dragging"</dt>
        <dd>
          "a bead, or any of the line, turns the dials for you and tries to keep the earlier stops. "
          "Escape puts it back."
        </dd>
        <dt>"Gravity"</dt>
        <dd>
          "adds speed if you pass behind a world, and steals it if you pass in front. If a bead "
          "won't reach, try the other side of the world before it."
        </dd>
        <dt>"The piano"</dt>
        <dd>
          "is your one small correction. Plan it in the dock, or decide on the way. In flight, Undo "
          "and Redo can't bring it back once it's thrown, or set it for a date that has passed."
        </dd>
      </dl>
      <shortcuts.Sheet commands={keys.commands}/>
      <button class="primary" on.click={@sheet.close()}>"Got it"</button>
    </dialog.Dialog>
  }
}
