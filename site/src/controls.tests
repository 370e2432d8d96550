import test_tabs { css, open_tab, wait }
import ./planting { open_after }
import ./player {
  badge, call_out, field, figure, open_round, pick, picked, race, results, ruled_out, win_the_cup,
}
import ./rules/wins { won_by_coach }

with test_tabs

test "each round has its own field, lanes and par" {
  tab = open_tab("/")
  var seen = List<(Int, Int, Text)>()
  for name in "kelp_cup narrows needle rock_pool half_tide deep_middle".words() {
    open_round(tab, name)
    seen.push((field(tab).size, tab.count(css(".lane")), figure(tab, "par")))
  }

  expect seen
    == [(24, 5, "7"), (24, 4, "10"), (24, 3, "15"), (9, 4, "4"), (15, 4, "8"), (23, 5, "10")]
}

test "a win leads on to the next round" {
  tab = open_tab("/")
  _ = win_the_cup(tab)
  tab.click("Next round")
  expect tab.texts(css(".brief h2")) == ["The Narrows"] and results(tab).is_empty()
}

test "the middle swimmer is found by ruling out both ends" {
  tab = open_tab("/")
  open_round(tab, "rock_pool")
  expect tab.texts(css(".brief p"))
    == ["Find the middle one of 9, with 4 faster and 4 slower, racing 4 at a time."]
  expect tab.texts(css(".legend .count")) == ["5", "5"]
  names = field(tab)
  groups = [0, 3, 6].map(from => race(tab, names[from..from + 3].join(" ")))
  middles = race(tab, groups.map(group => group[1]).join(" "))
  [fast, mid, slow] =
    groups.sorted_by(group => middles.find(group[1]) else 0) else panic("there are three")

  // The fastest middle has five behind it, and the slowest has five ahead.
  expect badge(tab, fast[1], "slower") == "5" and badge(tab, slow[1], "faster") == "5"
  expect badge(tab, mid[0], "faster") == "" and badge(tab, mid[0], "slower") == "4"
  expect ruled_out(tab) == [fast[0], fast[1], slow[1], slow[2]].sorted()

  call_out(tab, mid[1])
  ranking = tab.texts(css(".ranking .name"))
  expect ranking.size == 9
    and ranking[4] != mid[1]
    and tab.texts(css(".wanted .name")) == [ranking[4]]
  expect tab.texts(css(".called")) == ["You said 5th"]
  tab.click("Back to the heats")

  _ = race(tab, "{fast[2]} {mid[0]} {mid[2]} {slow[0]}")
  left = names.filter(name => not ruled_out(tab).has(name))
  _ = race(tab, left.join(" "))
  [middle] = names.filter(name => not ruled_out(tab).has(name)) else panic("one should be left")
  call_out(tab, middle)
  expect tab.texts(css(".won .block")) == ["5th {middle}"]
}

// The veteran has two ahead of it and five behind. Its win would rule the newcomer off the podium,
// but its loss would put six pairs in order and not three, which tells more about the middle.
test "the Current plays against the round's own goal" {
  tab = open_tab("/")
  (round, veteran_wins) = each(("kelp_cup", false), ("deep_middle", true))
  open_round(tab, round)
  names = field(tab)
  thirds = [0, 5].map(from => race(tab, names[from..from + 5].join(" "))[2])
  veteran = race(tab, thirds.join(" "))[0]
  expect (race(tab, "{veteran} {names[10]}")[0] == veteran) == veteran_wins
}

test "a click on the open round's tab leaves the picks alone" {
  tab = open_tab("/")
  pick(tab, "Aria Bobbin")
  open_round(tab, "kelp_cup")
  expect picked(tab) == ["Aria", "Bobbin"]
}

test "changing rounds drops a race, its picks and a half-made announcement" {
  tab = open_tab("/")
  pick(tab, "Wisp Xeno")
  tab.click("Swim!")
  pick(tab, "Aria Bobbin Conga Delphi Eddy")
  open_round(tab, "rock_pool")
  expect picked(tab).is_empty() and tab.count(css(".racer")) == 0 and field(tab).size == 9
  wait(3s)
  expect figure(tab, "message") == "Pick up to 4 swimmers below for heat 1."
  tab.click("Name the middle")
  open_round(tab, "needle")
  expect tab.count(css(".podium")) == 0 and tab.count(css(".lane")) == 3
}

test "a race that was left behind doesn't hold up the next round" {
  tab = open_tab("/")
  pick(tab, "Wisp Xeno")
  tab.click("Swim!")
  open_round(tab, "narrows")
  pick(tab, "Aria Bobbin")
  expect figure(tab, "message") == "There's room for 2 more." and not tab.is_disabled("Swim!")
}

test "beginning an announcement drops the picks, and backing out doesn't bring them back" {
  tab = open_tab("/")
  pick(tab, "Aria")
  expect figure(tab, "message") == "It takes at least two to race."
  pick(tab, "Bobbin Conga Delphi Eddy")
  expect figure(tab, "message") == "The lanes are full. Send them off!"
  for button in ["Name the podium", "Not yet"] {
    tab.click(button)
    expect picked(tab).is_empty()
  }
}

test "the last round's win has no next round" {
  tab = open_after(:deep_middle, won_by_coach(:deep_middle))
  expect tab.texts(css(".bar button")) == ["Debrief", "Play again"]
}
