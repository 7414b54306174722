// What the player is told when a save is damaged, or a best finds no room. Each notice stays until
// it's dismissed.
import widgets/toasts

var has_told_of_damage = false

// This is told once a visit.
pub fn tell_of_damage(is_all_lost: Bool) {
  if @has_told_of_damage { return }
  @has_told_of_damage = true
  notice = if is_all_lost {
    "Your saved progress couldn't be read, so this is a fresh start."
  } else {
    "Part of your saved progress couldn't be read. The rest has been kept."
  }

  toasts.show(notice, kind: :warning, duration: 0s)
}

pub fn tell_of_unsaved_best() {
  toasts.show("Your new best couldn't be saved on this device.", kind: :error, duration: 0s)
}
