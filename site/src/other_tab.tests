// What a tab does when another one saves. The other's saves are written straight to the storage.
import json
import test_tabs { BrowserTab, css, open_tab, wait }
import ./logbook { Attempt }
import ./planting { Save, open_with, plant, saved_after, saved_text }
import ./player { Deed, call_out, field, figure, open_round, pick, picked, play_again, results }
import ./rules/game { Move }
import ./rules/wins { quick_rock_pool, sorting_heats }

with test_tabs

fn in_rock_pool(moves: [Move], seed: Int = 1) -> Text { saved_after(:rock_pool, moves, seed: seed) }

// The save as it would be once another tab had opened The Needle.
fn after_opening_needle(tab: BrowserTab) -> Save {
  Save { ..json.decode<Save>(saved_text(tab)), last_round: :needle }
}

test "a tab that has missed a heat doesn't charge a false call without showing a ranking" {
  tab = open_with(in_rock_pool([]))
  plant(tab, in_rock_pool(sorting_heats[..1]), is_heard: false)
  call_out(tab, field(tab)[0])
  expect figure(tab, "false-calls") == "" and results(tab).size == 1
}

test "Play again doesn't wash away an attempt that this tab hasn't heard of" {
  tab = open_with(in_rock_pool(quick_rock_pool))
  plant(tab, in_rock_pool(sorting_heats[..2], seed: 2), is_heard: false)
  play_again(tab)
  expect results(tab).size == 2
}

// Each way that an attempt with one heat can be changed from elsewhere.
fn each_change() -> Text {
  each(
    in_rock_pool(sorting_heats[..2]),
    in_rock_pool(sorting_heats[..1] + [:announcement([0])]),
    in_rock_pool(sorting_heats[..1] + [:coach_asked]),
    in_rock_pool(quick_rock_pool),
    in_rock_pool([], seed: 2),
    in_rock_pool(sorting_heats[..1], seed: 2),
    json.encode(Save { last_round: :rock_pool }),
  )
}

test "nothing that's done to an out-of-date attempt is saved or shown, and the tab catches up" {
  set_time_limit(120s)
  tab = open_with(in_rock_pool(sorting_heats[..1]))
  newer = each_change()
  plant(tab, newer, is_heard: false)
  each(Deed.race, Deed.announce, Deed.ask_coach, Deed.start_over).perform(tab)
  wait(3s)
  expect saved_text(tab) == newer
  expect picked(tab).is_empty() and tab.count(css(".racer, .ranking")) == 0
  caught_up = (figure(tab, "message"), results(tab))
  tab.reload()
  expect caught_up == (figure(tab, "message"), results(tab))
}

test "the answer to a false call stays up while another tab looks at another round" {
  first = open_tab("/")
  second = open_tab("/")
  call_out(first, "Aria Bobbin Conga")
  wait(1s)
  open_round(second, "needle")
  wait(1s)
  expect first.count(css(".ranking li")) == 24
}

// All that can be under way in a tab, and isn't saved.
type Business =
  | picking
  | racing
  | naming
  | reading_answer
  | reading_advice
  | asked_about_coach
  | asked_about_starting_over

fn Business.begin(self, tab: BrowserTab) {
  match self {
    :picking => pick(tab, field(tab)[0])
    :racing => Deed.race.perform(tab)
    :naming => {
      tab.click("Name the middle")
      pick(tab, field(tab)[0])
    }
    :reading_answer => Deed.announce.perform(tab)
    :reading_advice => Deed.ask_coach.perform(tab)
    :asked_about_coach => tab.click("Coach")
    :asked_about_starting_over => tab.click("Start over")
  }
}

fn is_stage_clear(tab: BrowserTab) -> Bool {
  picked(tab).is_empty() and tab.count(css(".racer, dialog, .podium:not(.won)")) == 0
}

test "what's under way is left alone by a save that doesn't change the open round" {
  set_time_limit(120s)
  tab = open_with(in_rock_pool(sorting_heats[..1]))
  each(Business.all).begin(tab)
  shown = tab.screen()
  var newer = after_opening_needle(tab)
  if each(false, true) {
    newer.attempts["needle"] = Attempt { seed: 2, moves: [:heat([0, 1])] }
  }

  plant(tab, json.encode(newer))
  wait(100ms)
  expect tab.screen() == shown and not is_stage_clear(tab)
}

test "what's under way is dropped by any save that changes the open round" {
  set_time_limit(120s)
  tab = open_with(in_rock_pool(sorting_heats[..1]))
  each(Business.all).begin(tab)

  // One of these takes back this tab's own move, as the loser of two saves at once would see.
  newer = each(
    in_rock_pool(sorting_heats[..2]),
    in_rock_pool(sorting_heats[..1], seed: 2),
    in_rock_pool(sorting_heats[..1]),
  )
  is_changed = saved_text(tab) != newer
  plant(tab, newer)
  wait(100ms)
  expect is_stage_clear(tab) == is_changed
}

test "after any change to its attempt, a question is dropped or its yes is refused" {
  set_time_limit(120s)
  tab = open_with(in_rock_pool(sorting_heats[..1]))
  each(Business.asked_about_coach, Business.asked_about_starting_over).begin(tab)
  (newer, is_heard) = (each_change(), each(false, true))
  plant(tab, newer, is_heard: is_heard)
  wait(1s)
  if not is_heard { tab.click(css("dialog .primary")) }
  expect saved_text(tab) == newer and is_stage_clear(tab)
  caught_up = (figure(tab, "message"), results(tab))
  tab.reload()
  expect caught_up == (figure(tab, "message"), results(tab))
}

test "a move counts, and is shown, after an unheard save that doesn't change the open round" {
  tab = open_with(in_rock_pool(sorting_heats[..1]))
  plant(tab, json.encode(after_opening_needle(tab)), is_heard: false)
  each(Business.racing, Business.reading_answer, Business.reading_advice).begin(tab)
  wait(100ms)
  expect not is_stage_clear(tab)
}

test "a race gets no commentary once another tab has started the round over" {
  tab = open_with(in_rock_pool([]))
  Deed.race.perform(tab)
  wait(each(0ms, 2399ms))
  plant(tab, in_rock_pool([], seed: 2))
  wait(3s)
  expect figure(tab, "message") == "Pick up to 4 swimmers below for heat 1."
}

test "each of another tab's changes is caught up with, even after one that had nothing to drop" {
  tab = open_with(in_rock_pool([]))
  plant(tab, in_rock_pool(sorting_heats[..1]))
  for heats in 2..=3 {
    wait(100ms)
    Business.picking.begin(tab)
    expect not is_stage_clear(tab)
    plant(tab, in_rock_pool(sorting_heats[..heats]))
    always(() => results(tab).size < heats or is_stage_clear(tab), () => wait(100ms))
    expect results(tab).size == heats
  }
}
