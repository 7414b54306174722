// Undo and Redo, and where one step ends and the next begins.
import icons { Icon }
import page
import ./current
import ./game
import ./hand

// Whatever a control does to the plan is one step, unless a drag or a flight is still going on.
task end_step {
  restart on current.trip.plan, game.phase, hand.is_dragging

  if not hand.is_dragging { current.end_step() }
}

// A drag that went on would pull the plan away again, so both let go of the route.
pub fn undo() {
  if not current.can_undo or is_behind_dialog() { return }
  hand.let_go()
  current.undo()
}

pub fn redo() {
  if not current.can_redo or is_behind_dialog() { return }
  hand.let_go()
  current.redo()
}

// A dialog keeps its keys to itself only while something in it has the focus.
fn is_behind_dialog() -> Bool { page.exists("dialog[open]") }

pub view UndoButtons() {
  <button class="ghost small" disabled={not current.can_undo} on.click={undo()}>
    <Icon name={icons.undo_2}/>
    "Undo"
  </button>
  <button class="ghost small" disabled={not current.can_redo} on.click={redo()}>
    <Icon name={icons.redo_2}/>
    "Redo"
  </button>
}
