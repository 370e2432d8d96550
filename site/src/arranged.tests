// Heats that finish in the order that they were picked in.
import test_tabs { BrowserTab, css, wait }
import ./planting { in_narrows, names_of, open_after, saved_text }
import ./player {
  announce_those_left, badge, call_out, figure, follow_the_coach, has_link, pick, picked,
  play_again, race, results, ruled_out, try_from_step_4,
}
import ./rules/wins { quick_half_tide, slow_narrows }

with test_tabs

fn practice_from_step_4() -> BrowserTab {
  tab = open_after(:narrows, slow_narrows)
  try_from_step_4(tab)
  tab
}

fn arrange(tab: BrowserTab, names: Str) {
  pick(tab, names)
  tab.click("Swim in this order")
  wait(3s)
}

// The numbers of the heats that the results mark as arranged.
fn marked(tab: BrowserTab) -> List<Int> {
  var numbers = List<Int>()
  for at, line in tab.texts(css(".results li")) {
    if line.ends_with(" arranged") { numbers.push(at + 1) }
  }

  numbers
}

test "an arranged heat ends as it was picked, is marked, and moves the diagram" {
  tab = practice_from_step_4()
  order = names_of(:narrows, [13, 14, 15, 0])
  arrange(tab, order.join(" "))
  expect results(tab)[4..] == [order] and marked(tab) == [5] and figure(tab, "heats") == "5"
  expect ruled_out(tab).has(order[3]) and badge(tab, order[3], "faster") == "3"
  expect has_link(tab, order[2], order[3]) and figure(tab, "contenders") == "11"
  expect figure(tab, "message").starts_with("{order[0]} wins heat 5. ")
}

test "an arranged heat is swum on the course, and isn't in the results until its finish" {
  tab = practice_from_step_4()
  order = names_of(:narrows, [13, 14, 15, 0])
  pick(tab, order.join(" "))
  tab.click("Swim in this order")
  expect figure(tab, "message") == "They're off!" and tab.count(css(".racing .racer")) == 4
  expect results(tab).size == 4 and marked(tab).is_empty()
  pick(tab, in_narrows([16, 17]))
  expect tab.is_disabled("Swim in this order") and tab.is_disabled("Swim!")
  tab.click("Clear")
  wait(3s)
  expect tab.texts(css(".placing"))
    == ["1st {order[0]}", "2nd {order[1]}", "3rd {order[2]}", "4th {order[3]}"]
}

test "Swim! and Enter still ask the Current" {
  tab = practice_from_step_4()
  names = names_of(:narrows, [13, 14, 15, 0])
  if each(false, true) {
    for name in names { tab.press(name.first_bytes(1).lower_ascii()) }
    tab.press("enter")
    wait(3s)
  } else {
    _ = race(tab, names.join(" "))
  }

  expect results(tab)[4..] == [names_of(:narrows, [0, 13, 14, 15])] and marked(tab).is_empty()
  expect figure(tab, "contenders") == "19"
}

test "it takes two to arrange a heat, and one who is picked again goes last" {
  tab = practice_from_step_4()
  expect tab.is_disabled("Swim in this order")
  pick(tab, in_narrows([13]))
  expect tab.is_disabled("Swim in this order")
  arrange(tab, in_narrows([14, 13, 13]))
  expect results(tab)[4..] == [names_of(:narrows, [14, 13])] and figure(tab, "contenders") == "20"
}

test "the coach's picks can be arranged, and finish in the order of their lanes" {
  tab = practice_from_step_4()
  tab.click("Coach")
  lanes = tab.texts(css(".starter .name"))
  arrange(tab, "")
  expect lanes.size == 4 and results(tab)[4..] == [lanes] and marked(tab) == [5]
}

test "an order that goes against the earlier heats is refused at no cost, and the picks stay" {
  tab = practice_from_step_4()
  arrange(tab, in_narrows([13, 0]))

  // Heat 1 had 0 ahead of 1, and so 13 is too, though they've never met.
  faster = each(0, 13)
  arrange(tab, in_narrows([1, 20, faster]))
  expect figure(tab, "message")
    == "They can't finish in this order: {in_narrows([faster])} must be faster than {in_narrows([1])}."
  expect results(tab).size == 5 and marked(tab) == [5] and figure(tab, "false-calls") == ""
  expect tab.texts(css(".starter .name")) == names_of(:narrows, [1, 20, faster])

  arrange(tab, in_narrows([1, 1]))
  expect results(tab)[5..] == [names_of(:narrows, [20, faster, 1])] and marked(tab) == [5, 6]
}

test "starting over or leaving drops the arranged heats, even one that's being swum" {
  tab = practice_from_step_4()
  arrange(tab, in_narrows([13, 14]))
  pick(tab, in_narrows([15, 16]))
  tab.click("Swim in this order")
  if each(false, true) {
    tab.click("Start over")
  } else {
    tab.click("Leave practice")
    expect results(tab).size == 12 and marked(tab).is_empty()
    tab.click("Try from here")
  }

  wait(3s)
  expect results(tab).size == 4 and picked(tab).is_empty() and tab.is_disabled("Start over")
  _ = race(tab, in_narrows([13, 14]))
  _ = race(tab, in_narrows([15, 16]))
  expect results(tab).size == 6 and marked(tab).is_empty()
}

test "a win with an arranged heat is compared with nothing, and leaves no trace after Play again" {
  set_time_limit(120s)
  tab = open_after(:narrows, slow_narrows)
  saved = saved_text(tab)
  try_from_step_4(tab)
  arrange(tab, in_narrows([13, 14, 15, 0]))
  follow_the_coach(tab)
  heats: List<List<Int>> = [
    [16, 17, 18, 19],
    [20, 21, 22, 23],
    [13, 20, 16, 17],
    [14, 20, 16, 21],
    [15, 20],
  ]
  expect results(tab)[5..] == heats.map(heat => names_of(:narrows, heat)) and marked(tab) == [5]
  call_out(tab, in_narrows([13, 14, 15]))
  expect figure(tab, "message") == "Practice won in 10 heats, with 1 arranged."

  tab.click("Play again")
  expect results(tab).size == 4 and marked(tab).is_empty()
  follow_the_coach(tab)
  announce_those_left(tab)
  expect figure(tab, "message")
    == "Practice won in 10 heats. That's par, and 2 better than your real score of 12."
  tab.click("Leave practice")
  expect figure(tab, "step") == "Step 4 of 12" and figure(tab, "pace") == "10"
  expect saved_text(tab) == saved
}

test "announcements are judged by the arranged heats, and a win under par earns nothing" {
  set_time_limit(120s)

  // The two false calls leave a pearl still to be earned.
  tab = open_after(:half_tide, [:announcement([1]), :announcement([2])] + quick_half_tide)
  saved = saved_text(tab)
  tab.click("Debrief")
  tab.click("Try from here")
  heats: List<List<Int>> = [[14, 13, 12, 11], [11, 10, 9, 8], [8, 7, 6, 5], [5, 4, 3, 2]]
  for heat in heats { arrange(tab, names_of(:half_tide, heat).join(" ")) }
  expect figure(tab, "contenders") == "5"
  middle = names_of(:half_tide, [7])[0]
  call_out(tab, middle)
  ranking = tab.texts(css(".ranking .name"))
  expect ranking[7] != middle
  for heat in results(tab) { expect ranking.filter(name => heat.has(name)) == heat }
  tab.click("Back to the heats")

  arrange(tab, names_of(:half_tide, [2, 1, 0]).join(" "))
  call_out(tab, middle)
  expect figure(tab, "message") == "Practice won in 5 heats and 1 false call, with 5 arranged."
  expect marked(tab) == [1, 2, 3, 4, 5] and tab.count(css("[data-round=half_tide] .earned")) == 2
  expect saved_text(tab) == saved
}

test "a real attempt has no button to arrange a heat" {
  tab = practice_from_step_4()
  expect tab.is_visible("Swim in this order")
  for button in ["Leave practice", "Close debrief"] { tab.click(button) }
  play_again(tab)
  expect tab.is_visible("Swim!") and not tab.is_visible("Swim in this order")
}
