// Tells the player when some of the save can't be read.
import storage
import widgets/toasts
import ./logbook { is_damaged, save_key }

// The save as it was when it was last checked, so that the same damage is only reported once.
var checked: Text? = none

// The slot in save.stet doesn't tell of another tab's save if it can't read any of it.
live other_tabs = storage.watch(save_key, on.outside_change: check())

task check_on_loading { check() }

pub fn check() {
  // An earlier release's save is in `:local`, and only matters until there's a newer one.
  stored = Storage.get(:unsent, save_key) else Storage.get(:local, save_key)
  if stored == @checked { return }
  @checked = stored
  if stored is some(text) and is_damaged(text) {
    toasts.show("Some saved progress couldn't be read.", kind: :warning, duration: 0s)
  }
}
