import test_tabs { css, open_tab }
import ./player { call_out, field, figure, follow_the_coach, open_round, pick, picked, ruled_out }

with test_tabs

test "following the coach wins the last round in par, for two pearls" {
  set_time_limit(120s)
  tab = open_tab("/")
  open_round(tab, "deep_middle")
  follow_the_coach(tab)
  expect figure(tab, "message") == "The coach says that you have enough to name the middle."
  out = ruled_out(tab)
  [middle] = field(tab).filter(name => not out.has(name)) else panic("one should be left")
  call_out(tab, middle)
  expect tab.texts(css(".block")) == ["12th {middle}"] and tab.count(css(".bar .earned")) == 2
  expect figure(tab, "message") == "Proved in 10 heats. That's par, with coaching."
}

test "turning the coach down changes nothing" {
  tab = open_tab("/")
  pick(tab, "Aria")
  tab.click("Coach")
  tab.click("No, thanks")
  expect picked(tab) == ["Aria"] and tab.is_disabled("Start over")
}
