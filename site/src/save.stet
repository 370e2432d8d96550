// The logbook that's kept in the browser, which every tab shares.
import storage
import ./damage
import ./logbook { Logbook, read_save, save_key }

// Earlier releases saved in `:local`. That logbook is carried on from, until there's a newer one.
var earlier = read_save(Storage.get(:local, save_key) else "") else Logbook()

// Only `:unsent` outlasts a browser that's killed.
live slot = storage.slot(save_key, @earlier, from_text: read_save, area: :unsent)

pub live logbook: Logbook = @slot.value

// This changes the newest save, which may be another tab's that this one hasn't heard of.
pub fn change<R: Owned>(make_change: pure fn(edit Logbook) -> R) -> R {
  // Saving drops the damaged parts, so they have to be reported first.
  damage.check()
  outcome = @slot.change(make_change)

  // This notes the save as sound, so that the same damage is reported if it comes again.
  damage.check()
  outcome
}
