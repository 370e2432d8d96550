// The questions that are asked before an attempt is washed away or marked as coached.
import test_tabs { BrowserTab, css, open_tab, wait }
import ./planting { open_after, plant, saved_after, saved_text }
import ./player {
  announce_those_left, follow_the_coach, open_round, play_in_narrows, race, results,
  try_from_step_4,
}
import ./rules/wins { slow_narrows }

with test_tabs

fn is_asking(tab: BrowserTab) -> Bool { tab.count(css("dialog")) == 1 }

test "another tab's heat drops an open question, and its win reaches both tabs" {
  tab = open_after(:narrows, slow_narrows[..2])
  other = open_tab("/")
  tab.click("Start over")
  expect is_asking(tab)
  play_in_narrows(other, slow_narrows[2..3])
  expect not is_asking(tab) and results(tab).size == 3
  play_in_narrows(other, slow_narrows[3..])
  wait(1s)
  for either in [tab, other] {
    expect results(either).size == 12 and either.is_visible("Debrief")
  }
}

test "a yes that comes before the news of a heat washes nothing away" {
  tab = open_after(:narrows, slow_narrows[..2])
  tab.click("Start over")
  newer = saved_after(:narrows, slow_narrows[..3])
  plant(tab, newer, is_heard: false)
  tab.click("Wash them away")
  expect saved_text(tab) == newer and results(tab).size == 3
}

test "play in another round leaves a question open, and its yes leaves that round alone" {
  tab = open_after(:narrows, slow_narrows[..2])
  other = open_tab("/")
  tab.click("Start over")
  open_round(other, "needle")
  heat = race(other, "Aria Bobbin")
  tab.click("Wash them away")
  expect results(tab).is_empty()
  open_round(tab, "needle")
  expect results(tab) == [heat]
}

test "the coach's question doesn't outlast the attempt that it was asked about" {
  tab = open_after(:narrows, slow_narrows[..2])
  other = open_tab("/")
  tab.click("Coach")
  expect is_asking(tab)
  other.click("Start over")
  other.click("Wash them away")
  wait(1s)
  expect not is_asking(tab) and results(tab).is_empty()
}

test "a second click where Close debrief was leaves the win alone" {
  set_time_limit(120s)
  tab = open_after(:narrows, slow_narrows)
  tab.resize(1366, 800)
  saved = saved_text(tab)
  tab.click("Debrief")
  tab.hover("Close debrief")
  for _ in 0..2 {
    tab.pointer_down()
    tab.pointer_up()
    wait(600ms)
  }

  expect saved_text(tab) == saved and is_asking(tab)
}

test "a win is only washed away after a yes, and its pearls stay" {
  tab = open_after(:narrows, slow_narrows)
  (saved, win) = (saved_text(tab), tab.screen())
  button = each("Play again", "Start over")
  tab.click(button)
  expect tab.texts(css("dialog p"))
    == ["Its heats and their debrief will be washed away. Your best pearls stay."]
  if each(false, true) { tab.press("escape") } else { tab.click("Keep my win") }
  expect saved_text(tab) == saved and tab.screen() == win
  expect results(tab).size == 12 and tab.is_visible("Debrief")
  tab.click(button)
  tab.click("Wash them away")
  expect results(tab).is_empty() and tab.count(css("[data-round=narrows] .earned")) == 2
}

test "a practice asks nothing before it starts over, whether or not it's won" {
  tab = open_after(:narrows, slow_narrows)
  try_from_step_4(tab)
  _ = race(tab, "Aria Bobbin")
  tab.click("Start over")
  expect not is_asking(tab) and results(tab).size == 4
  follow_the_coach(tab)
  announce_those_left(tab)
  tab.click(each("Play again", "Start over"))
  expect not is_asking(tab) and results(tab).size == 4
}
