// Undo and Redo. Where a step ends is in input/holds.stet.
import icons { Icon }
import ./current
import ./game
import ./input/dialogs
import ./input/hand

// A drag that went on would pull the plan away again, so both let go of the route.
pub fn undo() {
  claim before current.undo() { is_at_hand returned true }

  if not current.can_undo or not is_at_hand() { return }
  hand.let_go()
  current.undo()
}

pub fn redo() {
  claim before current.redo() { is_at_hand returned true }

  if not current.can_redo or not is_at_hand() { return }
  hand.let_go()
  current.redo()
}

// Whether the buttons can be pressed, which is when their keys work too. A dialog keeps its keys to
// itself only while something in it has the focus.
fn is_at_hand() -> Bool {
  claim if result { game.phase is not :flying | :over }

  game.phase is :aiming | :paused and not dialogs.is_any_open()
}

pub view UndoButtons() {
  <button class="ghost small" disabled={not current.can_undo} on.click={undo()}>
    <Icon name={icons.undo_2}/>
    "Undo"
  </button>
  <button class="ghost small" disabled={not current.can_redo} on.click={redo()}>
    <Icon name={icons.redo_2}/>
    "Redo"
  </button>
}
