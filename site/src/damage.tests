// What the page does with a save that it can't read in full.
import test_tabs { BrowserTab, css, open_tab }
import ./player { field, figure, open_round, race, results, win_with_the_coach }
import ./rules/round { Round }

with test_tabs

const save_key = "heats-in-the-kelp"

// Two rounds are won at par with the coach, The Narrows has two heats, and The Rock Pool is open.
fn play_three_rounds() -> BrowserTab {
  tab = open_tab("/")
  win_with_the_coach(tab)
  open_round(tab, "narrows")
  _ = race(tab, "Aria Bobbin")
  _ = race(tab, "Conga Delphi")
  open_round(tab, "rock_pool")
  win_with_the_coach(tab)
  tab
}

fn saved_text(tab: BrowserTab) -> Text { tab.stored(:unsent, save_key) else panic("it was saved") }

fn edit_and_reload(tab: BrowserTab, was: Str, now: Str) {
  expect saved_text(tab).contains(was)
  tab.store(:unsent, save_key, saved_text(tab).replace(was, now), is_heard: false)
  tab.reload()
}

fn notices(tab: BrowserTab) -> Int {
  tab.count(css(".toast"), showing: "Some saved progress couldn't be read.")
}

fn open_title(tab: BrowserTab) -> Text { tab.texts(css(".brief h2")).join("") }

fn is_won(tab: BrowserTab) -> Bool { tab.count(css(".podium.won")) == 1 }

fn pearls_by_round(tab: BrowserTab) -> List<Int> {
  Round.all.map(round => tab.count(css("[data-round={round.name}] .earned")))
}

// This opens each round, which saves.
fn heats_by_round(tab: BrowserTab) -> List<Int> {
  Round.all.map(round => {
    open_round(tab, round.name)
    results(tab).size
  })
}

test "a first visit and a sound save have no notice" {
  expect notices(open_tab("/", browser: "new")) == 0
  tab = play_three_rounds()
  tab.reload()
  expect open_title(tab) == "The Rock Pool" and is_won(tab) and notices(tab) == 0
  expect pearls_by_round(tab) == [2, 0, 0, 2, 0, 0] and heats_by_round(tab) == [7, 2, 0, 4, 0, 0]
}

test "2.5 pearls cost only that round's pearls" {
  tab = play_three_rounds()
  edit_and_reload(tab, `"rock_pool":2`, `"rock_pool":2.5`)
  expect open_title(tab) == "The Rock Pool" and is_won(tab) and notices(tab) == 1
  expect pearls_by_round(tab) == [2, 0, 0, 0, 0, 0] and heats_by_round(tab) == [7, 2, 0, 4, 0, 0]
  open_round(tab, "kelp_cup")
  expect is_won(tab)
}

test "an unknown last round opens The Kelp Cup, and costs nothing else" {
  tab = play_three_rounds()
  edit_and_reload(tab, `"last_round":"rock_pool"`, `"last_round":"lagoon"`)
  expect open_title(tab) == "The Kelp Cup" and is_won(tab) and notices(tab) == 1
  expect pearls_by_round(tab) == [2, 0, 0, 2, 0, 0] and heats_by_round(tab) == [7, 2, 0, 4, 0, 0]
}

test "an unknown move costs only that round's attempt, and the notice doesn't outlast a move" {
  tab = play_three_rounds()
  edit_and_reload(tab, `]}]},"narrows"`, `]},{"dive":[1]}]},"narrows"`)
  expect notices(tab) == 1
  expect pearls_by_round(tab) == [2, 0, 0, 2, 0, 0] and heats_by_round(tab) == [0, 2, 0, 4, 0, 0]
  open_round(tab, "kelp_cup")
  order = race(tab, "Aria Bobbin")
  tab.reload()
  expect results(tab) == [order] and notices(tab) == 0
  expect pearls_by_round(tab) == [2, 0, 0, 2, 0, 0] and heats_by_round(tab) == [1, 2, 0, 4, 0, 0]
}

test "half a save gives a fresh start, with a notice that can be dismissed" {
  tab = play_three_rounds()
  whole = saved_text(tab)
  edit_and_reload(tab, whole, whole.first_bytes(whole.size / 2))
  expect open_title(tab) == "The Kelp Cup" and notices(tab) == 1
  tab.click("Dismiss")
  expect notices(tab) == 0
  expect pearls_by_round(tab) == [0, 0, 0, 0, 0, 0] and heats_by_round(tab) == [0, 0, 0, 0, 0, 0]
  expect notices(tab) == 0
}
