import test_tabs { css, open_tab, wait }
import ./player {
  call_out, field, figure, open_round, pick, picked, race, race_groups_and_winners, results,
  win_the_cup,
}

with test_tabs

test "seven good heats prove the podium, and then the round is over" {
  tab = open_tab("/")
  podium = win_the_cup(tab)
  expect tab.texts(css(".block")) == ["1st {podium[0]}", "2nd {podium[1]}", "3rd {podium[2]}"]
  expect figure(tab, "message") == "Proved in 7 heats. That's par."
  for at, name in podium {
    expect tab.attribute(css(".place-{at} .portrait"), "data-creature") == name
  }

  pick(tab, "Aria Bobbin")
  expect picked(tab).is_empty() and tab.is_disabled("Name the podium")
}

test "an announcement after six heats is answered by a whole ranking that fits them all" {
  tab = open_tab("/")
  (winner, rivals) = race_groups_and_winners(tab)
  expect figure(tab, "contenders") == "6"
  heats = results(tab)
  guess: List<Text> = [winner, rivals[2], rivals[4]]
  call_out(tab, guess.join(" "))

  ranking = tab.texts(css(".ranking .name"))
  expect ranking.size == 24 and Set.of(ranking).size == 24 and ranking[..3] != guess
  expect figure(tab, "objection").ends_with("it has {ranking[1]} 2nd, with {guess[1]} 6th.")
  expect ranking[5] == guess[1] and tab.texts(css(".wrong .name")) == guess[1..]
  expect tab.texts(css(".wrong .called")) == ["You said 2nd", "You said 3rd"]
  expect tab.texts(css(".wanted .place")) == ["1st", "2nd", "3rd"]
  for number, heat in heats {
    tab.click("Check heat {number + 1}")
    expect tab.texts(css(".spotlit .name")) == heat and figure(tab, "checked") == heat.join(" › ")
  }

  tab.click("Back to the heats")
  last = race(tab, rivals.join(" "))
  call_out(tab, "{winner} {last[0]} {last[1]}")
  expect figure(tab, "message") == "Proved in 7 heats and 1 false call. That's 1 over par."
}

test "an announcement with no heats is answered too" {
  tab = open_tab("/")
  call_out(tab, "Aria Bobbin Conga")
  expect tab.texts(css(".ranking .name"))[..3].join(" ") != "Aria Bobbin Conga"
  tab.press("escape")
  expect tab.count(css(".ranking")) == 0 and figure(tab, "false-calls") == "1"
}

test "one place can be changed without moving the others, and backing out is free" {
  tab = open_tab("/")
  tab.click("Name the podium")
  pick(tab, "Aria Bobbin Conga")
  tab.click("Take down Aria")
  expect tab.is_disabled("Announce!")
    and figure(tab, "message") == "Who must be 1st? Pick them below."
  pick(tab, "Delphi")
  expect tab.texts(css(".block")) == ["1st Delphi", "2nd Bobbin", "3rd Conga"]
  tab.click("Not yet")
  expect picked(tab).is_empty() and figure(tab, "false-calls") == ""
}

test "nothing can be announced during a race" {
  tab = open_tab("/")
  pick(tab, "Aria Bobbin")
  tab.click("Swim!")
  expect tab.is_disabled("Name the podium")
  wait(3s)
  expect not tab.is_disabled("Name the podium")
}

test "a double click on Announce doesn't dismiss the answer" {
  tab = open_tab("/")
  tab.click("Name the podium")
  pick(tab, "Aria Bobbin Conga")
  tab.double_click("Announce!")
  expect tab.count(css(".ranking li")) == 24 and figure(tab, "false-calls") == "1"
}

test "a double click on Announce doesn't skip past a win" {
  set_time_limit(120s)
  tab = open_tab("/")
  (winner, rivals) = race_groups_and_winners(tab)
  last = race(tab, rivals.join(" "))
  tab.click("Name the podium")
  pick(tab, "{winner} {last[0]} {last[1]}")
  tab.double_click("Announce!")
  expect figure(tab, "message") == "Proved in 7 heats. That's par."
}

test "once every place is named, another pick takes the last one" {
  tab = open_tab("/")
  tab.click("Name the podium")
  pick(tab, "Aria Bobbin Conga Delphi")
  expect tab.texts(css(".block")) == ["1st Aria", "2nd Bobbin", "3rd Delphi"]
  expect figure(tab, "message") == "It only counts if no other answer fits the results."

  open_round(tab, "rock_pool")
  tab.click("Name the middle")
  names = field(tab)
  pick(tab, names[..2].join(" "))
  expect tab.texts(css(".block")) == ["5th {names[1]}"]
}

test "a false call with no heats has none to check, and can be washed away" {
  tab = open_tab("/")
  call_out(tab, "Aria Bobbin Conga")
  expect figure(tab, "objection").starts_with("With no heats run, this ranking is as good as any")
  expect tab.count(css(".checks")) == 0
  tab.click("Back to the heats")
  tab.click("Start over")
  expect figure(tab, "false-calls") == "1"
  tab.click("Wash them away")
  expect figure(tab, "false-calls") == "" and tab.is_disabled("Start over")
}
