import json
import test_tabs { css, open_tab, wait }
import ./planting { open_with, saved_text }
import ./player {
  call_out, field, figure, open_round, pick, picked, play_again, race, results, win_the_cup,
}

with test_tabs

test "a reload keeps the round, the draw, the heats and the false calls" {
  tab = open_tab("/")
  open_round(tab, "half_tide")
  names = field(tab)
  order = race(tab, names[..4].join(" "))
  call_out(tab, names[0])
  tab.reload()
  expect field(tab) == names and results(tab) == [order] and figure(tab, "false-calls") == "1"
}

test "a race counts even if the page is reloaded before its finish" {
  tab = open_tab("/")
  pick(tab, "Aria Bobbin")
  tab.click("Swim!")
  tab.reload()
  expect results(tab).map(heat => heat.sorted().join(" ")) == ["Aria Bobbin"]
}

test "each round keeps its own heats" {
  tab = open_tab("/")
  order = race(tab, "Aria Bobbin Conga")
  open_round(tab, "needle")
  expect results(tab).is_empty()
  open_round(tab, "kelp_cup")
  expect results(tab) == [order]
}

test "starting over asks first" {
  tab = open_tab("/")
  _ = race(tab, "Aria Bobbin")
  pick(tab, "Conga")
  tab.click("Start over")
  tab.click("Keep going")
  expect results(tab).size == 1 and picked(tab) == ["Conga"]
  tab.click("Start over")
  tab.click("Wash them away")
  expect results(tab).is_empty() and picked(tab).is_empty() and tab.is_disabled("Start over")
}

test "pearls stay on a round's tab when it's played again" {
  tab = open_tab("/")
  _ = win_the_cup(tab)
  expect tab.count(css(".bar .earned")) == 3
  play_again(tab)
  expect results(tab).is_empty() and figure(tab, "contenders") == "24"
  expect tab.count(css("[data-round=kelp_cup] .earned")) == 3 and tab.count(css(".earned")) == 3
}

test "a poorer win shows its own pearls, and leaves the best on the round's tab" {
  tab = open_tab("/")
  _ = win_the_cup(tab)
  play_again(tab)
  call_out(tab, "Aria Bobbin Conga")
  tab.click("Back to the heats")
  _ = win_the_cup(tab)
  expect tab.count(css(".bar .earned")) == 2
  tab.reload()
  expect tab.count(css("[data-round=kelp_cup] .earned")) == 3
}

test "two tabs that race at once end up with the same heats" {
  first = open_tab("/")
  second = open_tab("/")
  pick(first, "Aria Bobbin")
  pick(second, "Conga")
  first.click("Swim!")
  wait(100ms)
  expect picked(second).is_empty()
  order = race(second, "Aria Bobbin Conga")
  expect results(first).size == 2 and results(first) == results(second)
  expect order.filter(name => name != "Conga") == results(first)[0]
}

test "a doctored save can't make a circle of results, or an unproved win" {
  moves: List<Move> = [
    :heat([0, 1]),
    :heat([1, 2]),
    :heat([2, 0]),
    :heat([3, 99]),
    :announcement([0, 1, 2]),
  ]
  doctored = json.encode(Attempt { seed: -5, moves })
  tab = open_with("\{\"attempts\":\{\"kelp_cup\":{doctored}}}")
  expect results(tab).size == 2
    and figure(tab, "false-calls") == "1"
    and tab.count(css(".won")) == 0
}

test "a doctored count of pearls is ignored, and the rest of the save is kept" {
  pearls = `{"kelp_cup":99,"narrows":-1,"needle":3,"rock_pool":4,"half_tide":1}`
  attempts = `{"kelp_cup":{"seed":1,"moves":[{"heat":[0,1]}]}}`
  tab = open_with("\{\"attempts\":{attempts},\"pearls\":{pearls}}")
  labels = Round.all.map(
    round => tab.attribute(css("[data-round={round.name}] .pearls"), "aria-label") else ""
  )
  expect labels == [0, 0, 3, 0, 1, 0].map(count => "{count} of 3 pearls")
  expect tab.count(css(".earned")) == 4 and results(tab).size == 1
}

test "a save that can't be read gives a fresh start" {
  tab = open_with("seaweed", area: each(:unsent, :local))
  expect race(tab, "Aria Bobbin").size == 2
}

test "the game goes on when nothing can be saved" {
  tab = open_tab("/")
  tab.set_storage_full(true)
  _ = race(tab, "Aria Bobbin")
  _ = race(tab, "Conga Delphi")
  expect results(tab).size == 2
}

// A test can't kill the browser. This takes what a kill can, which is all that was written to
// `:local` in the last minute.
test "heats and pearls outlast a browser that's killed" {
  tab = open_tab("/")
  _ = win_the_cup(tab)
  open_round(tab, "needle")
  order = race(tab, "Aria Bobbin Conga")
  for key in tab.stored_keys(:local) { tab.store(:local, key, none, is_heard: false) }
  tab.reload()
  wait(1s)
  open_round(tab, "needle")
  expect results(tab) == [order] and tab.count(css("[data-round=kelp_cup] .earned")) == 3
}

test "an earlier release's save is carried on from, and doesn't come back after starting over" {
  attempts = `{"needle":{"seed":1,"moves":[{"heat":[0,1]}]}}`
  old_save = "\{\"last_round\":\"needle\",\"attempts\":{attempts},\"pearls\":\{\"narrows\":2}}"
  tab = open_with(old_save, area: :local)
  order = race(tab, "Aria Bobbin")
  tab.reload()
  expect tab.texts(css(".brief h2")) == ["The Needle"]
  expect results(tab) == [["Quill", "Marina"], order]
  tab.click("Start over")
  tab.click("Wash them away")
  tab.reload()
  expect results(tab).is_empty() and tab.count(css("[data-round=narrows] .earned")) == 2

  // It's left for that release to find, after a rollback.
  expect saved_text(tab, area: :local) == old_save
}

// It's written out, so that a renamed field or move can't change it along with the page.
test "a save with every kind of move opens, and is written back as the very same text" {
  save = `{"last_round":"rock_pool","attempts":{"rock_pool":{"seed":1,"moves":["hint",{"heat":[0,1,2,3]},{"announcement":[4]},{"heat":[3,4,5,6]},{"heat":[6,7,8]},{"announcement":[4]}]}},"pearls":{"rock_pool":2}}`
  tab = open_with(save)
  expect tab.texts(css(".block")) == ["5th Ripple"] and tab.count(css(".bar .earned")) == 2
  expect figure(tab, "message") == "Proved in 3 heats and 1 false call. That's par, with coaching."
  open_round(tab, "needle")
  expect saved_text(tab) != save
  open_round(tab, "rock_pool")
  expect saved_text(tab) == save
}
