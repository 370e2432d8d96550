// Puts saves in the browser for the page tests, and reads back what the page has saved.
import json { Json }
import test_tabs { BrowserTab, TabStorageArea, open_tab }
import ./cast { draw }
import ./logbook { Attempt }
import ./rules/game { Game, Move }
import ./rules/round { Round }

// This isn't the page's own constant, so that the tests notice if that one changes.
const save_key = "heats-in-the-kelp"

// Earlier releases saved in `:local`. The page hears of this as it would of another tab's save, but
// that news takes a moment, and may never reach a tab that's frozen.
pub fn plant(tab: BrowserTab, save: Str, area: TabStorageArea = :unsent, is_heard: Bool = true) {
  tab.store(area, save_key, save, is_heard: is_heard)
}

pub fn saved_text(tab: BrowserTab, area: TabStorageArea = :unsent) -> Text {
  tab.stored(area, save_key) else panic("nothing is saved")
}

pub fn reload_with(tab: BrowserTab, save: Str, area: TabStorageArea = :unsent) {
  plant(tab, save, area: area, is_heard: false)
  tab.reload()
}

pub fn open_with(save: Str, area: TabStorageArea = :unsent) -> BrowserTab {
  tab = open_tab("/")
  reload_with(tab, save, area: area)
  tab
}

// A logbook as it's stored, with its fields open to the tests.
pub data Save {
  last_round: Round,
  attempts: Map<Text, Attempt> = Map(),
  pearls: Map<Text, Int> = Map(),
}

Save is Json

const usual_seed = 7

// A save that has these moves in this round, and the pearls that they earn.
pub fn saved_after(round: Round, moves: [Move], seed: Int = usual_seed) -> Text {
  var save = Save { last_round: round }
  save.attempts[round.name] = Attempt { seed, moves }
  save.pearls[round.name] = Game.replay(round, moves).pearls()
  json.encode(save)
}

pub fn open_after(round: Round, moves: [Move], area: TabStorageArea = :unsent) -> BrowserTab {
  open_with(saved_after(round, moves), area: area)
}

// The names that `open_after` gives to these swimmers.
pub fn names_of(round: Round, swimmers: [Int]) -> List<Text> {
  creatures = draw(usual_seed, round.size)
  swimmers.map(swimmer => creatures[swimmer].title)
}

pub fn in_narrows(swimmers: [Int]) -> Text { names_of(:narrows, swimmers).join(" ") }
