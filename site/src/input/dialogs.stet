// What a dialog does to the game behind it.
import page
import ../game
import ./hand

// Whether one dialog is open. Opening it pauses the ship, and lets go of the route, which would
// otherwise go on following the pointer from behind the dialog.
pub helper opener() {
  pub var is_open = false

  pub fn open() {
    game.pause()
    hand.let_go()
    @is_open = true
  }

  pub fn close() { @is_open = false }
}

pub fn is_any_open() -> Bool { page.exists("dialog[open]") }
