import test_tabs { css, open_tab }
import ./player {
  accept_the_coach, call_out, field, figure, follow_the_coach, open_round, pick, picked, play_again,
  ruled_out, win_the_cup,
}

with test_tabs

test "following the coach wins the last round in par, for two pearls" {
  set_time_limit(120s)
  tab = open_tab("/")
  open_round(tab, "deep_middle")
  accept_the_coach(tab)
  follow_the_coach(tab)
  expect figure(tab, "message") == "The coach says that you have enough to name the middle."
  out = ruled_out(tab)
  [middle] = field(tab).filter(name => not out.has(name)) else panic("one should be left")
  call_out(tab, middle)
  expect tab.texts(css(".block")) == ["12th {middle}"] and tab.count(css(".bar .earned")) == 2
  expect figure(tab, "message") == "Proved in 10 heats. That's par, with coaching."
}

test "turning the coach down changes nothing" {
  tab = open_tab("/")
  pick(tab, "Aria")
  tab.click("Coach")
  tab.click("No, thanks")
  expect picked(tab) == ["Aria"] and tab.is_disabled("Start over")
}

test "a reload doesn't undo coaching, and a fresh attempt does" {
  tab = open_tab("/")
  accept_the_coach(tab)
  tab.reload()
  _ = win_the_cup(tab)
  expect figure(tab, "message") == "Proved in 7 heats. That's par, with coaching."
  expect tab.count(css("[data-round=kelp_cup] .earned")) == 2
  play_again(tab)
  _ = win_the_cup(tab)
  expect tab.count(css("[data-round=kelp_cup] .earned")) == 3
}

test "Escape turns the coach down, and a yes fills the lanes and counts as a move" {
  tab = open_tab("/")
  pick(tab, "Aria")
  tab.click("Coach")
  tab.press("escape")
  expect picked(tab) == ["Aria"] and tab.is_disabled("Start over")
  tab.click("Coach")
  tab.click("Yes, coach me")
  expect picked(tab).size == 5 and figure(tab, "message") == "The coach would race these."
  expect not tab.is_disabled("Start over")
}
