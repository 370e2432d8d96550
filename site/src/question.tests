// The questions that are asked before an attempt is washed away or marked as coached.
import test_tabs { BrowserTab, css, open_tab, wait }
import ./player {
  call_out, in_narrows, open_after, open_round, race, results, save_key, saved_after,
}
import ./rules/game { Move }
import ./rules/wins { slow_narrows }

with test_tabs

fn is_asking(tab: BrowserTab) -> Bool { tab.count(css("dialog")) == 1 }

fn play_in_narrows(tab: BrowserTab, moves: [Move]) {
  for move in moves {
    match move {
      :heat(heat) => expect race(tab, in_narrows(heat)).join(" ") == in_narrows(heat)
      :announcement(named) => call_out(tab, in_narrows(named))
      :hint => panic("the win needs no hint")
    }
  }
}

test "another tab's heat drops an open question, and its win reaches both tabs" {
  tab = open_after(:narrows, slow_narrows[..2])
  other = open_tab("/")
  tab.click("Start over")
  expect is_asking(tab)
  play_in_narrows(other, slow_narrows[2..3])
  expect not is_asking(tab) and results(tab).size == 3
  play_in_narrows(other, slow_narrows[3..])
  wait(1s)
  for either in [tab, other] {
    expect results(either).size == 12 and either.is_visible("Debrief")
  }
}

test "a yes that comes before the news of a heat washes nothing away" {
  tab = open_after(:narrows, slow_narrows[..2])
  tab.click("Start over")
  newer = saved_after(:narrows, slow_narrows[..3])
  tab.store(:unsent, save_key, newer, is_heard: false)
  tab.click("Wash them away")
  expect tab.stored(:unsent, save_key) == newer and results(tab).size == 3
}

test "play in another round leaves a question open, and its yes leaves that round alone" {
  tab = open_after(:narrows, slow_narrows[..2])
  other = open_tab("/")
  tab.click("Start over")
  open_round(other, "needle")
  heat = race(other, "Aria Bobbin")
  tab.click("Wash them away")
  expect results(tab).is_empty()
  open_round(tab, "needle")
  expect results(tab) == [heat]
}

test "the coach's question doesn't outlast the attempt that it was asked about" {
  tab = open_after(:narrows, slow_narrows[..2])
  other = open_tab("/")
  tab.click("Coach")
  expect is_asking(tab)
  other.click("Start over")
  other.click("Wash them away")
  wait(1s)
  expect not is_asking(tab) and results(tab).is_empty()
}
