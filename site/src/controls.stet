// What the player can do that touches both the heats and the announcement.
import ./announcing
import ./regatta
import ./rules/ranking { Swimmer }

pub live chosen: List<Swimmer> = if announcing.is_open { announcing.named } else { regatta.picks }

pub fn choose(swimmer: Swimmer) {
  if regatta.game.is_won() { return }
  if announcing.is_open { announcing.toggle(swimmer) } else { regatta.toggle(swimmer) }
}
