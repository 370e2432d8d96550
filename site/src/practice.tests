import test_tabs { BrowserTab, css, open_tab, wait }
import ./planting { in_narrows, names_of, open_after, saved_text }
import ./player {
  announce_those_left, call_out, choose_heat, field, figure, follow_the_coach, open_round, pick,
  picked, play_again, play_in_narrows, race, results, try_from_step_4,
}
import ./rules/round { Round }
import ./rules/wins { quick_half_tide, slow_narrows, won_by_coach }

with test_tabs

const real_win = "Proved in 12 heats. That's 2 over par."

fn is_practicing(tab: BrowserTab) -> Bool {
  figure(tab, "practice").starts_with("Practice from step")
}

test "the coach's heats, picked by hand, win a practice in par and leave the real attempt alone" {
  set_time_limit(120s)
  tab = open_after(:narrows, slow_narrows)
  (saved, real_heats) = (saved_text(tab), results(tab))
  try_from_step_4(tab)
  expect results(tab) == real_heats[..4]
    and tab.count(css(".token.ran, .token.advised, .heat-mark")) == 0
  for move in won_by_coach(:narrows, slow_narrows[..4])[4..] {
    play_in_narrows(tab, [move])
    expect is_practicing(tab)
  }

  expect figure(tab, "message")
    == "Practice won in 10 heats. That's par, and 2 better than your real score of 12."
  expect tab.count(css(".bar .pearls")) == 0 and not tab.is_visible("Debrief")
  tab.click("Leave practice")
  expect figure(tab, "step") == "Step 4 of 12" and not is_practicing(tab)
  tab.click("Close debrief")
  expect results(tab) == real_heats and tab.count(css("[data-round=narrows] .earned")) == 2
  expect saved_text(tab) == saved
}

test "a practice judges by its own heats, has the coach for free, and starts over where it began" {
  tab = open_after(:narrows, slow_narrows)
  saved = saved_text(tab)
  try_from_step_4(tab)
  expect tab.is_disabled("Start over")
  call_out(tab, in_narrows([0, 10, 1]))
  ranking = tab.texts(css(".ranking .name"))
  expect ranking.sorted() == field(tab) and ranking[..3] != names_of(:narrows, [0, 10, 1])
  for heat in results(tab) { expect ranking.filter(name => heat.has(name)) == heat }
  expect tab.texts(css("dialog .practice-tag")) == ["Practice"]
    and tab.count(css(".checks button")) == 4
  tab.click("Back to the heats")
  expect figure(tab, "false-calls") == "1"

  tab.click("Coach")
  expect tab.count(css("dialog")) == 0
    and picked(tab) == names_of(:narrows, [13, 14, 15, 16]).sorted()
  heat = race(tab, "")
  expect figure(tab, "message") == "{heat[0]} wins heat 5. {heat[3]} is off the podium."
  tab.click("Start over")
  expect results(tab).size == 4 and figure(tab, "false-calls") == "" and is_practicing(tab)

  tab.click("Leave practice")
  tab.click("Close debrief")
  expect figure(tab, "message") == real_win and saved_text(tab) == saved
}

test "a practice that follows the coach from any step is won at just that step's pace" {
  set_time_limit(480s)
  (round, moves) = each((Round.narrows, slow_narrows), (Round.half_tide, quick_half_tide))

  // The winning announcement is also made at the start, as a false call.
  tab = open_after(round, moves[moves.size - 1..] + moves)
  tab.click("Debrief")
  wait(1s)
  for step in 0..moves.size {
    expect figure(tab, "step") == "Step {step} of {moves.size - 1}"
    pace = figure(tab, "pace")
    tab.click("Try from here")
    follow_the_coach(tab)
    announce_those_left(tab)
    expect figure(tab, "message").starts_with("Practice won in {pace} heats. ")
    expect figure(tab, "message").ends_with("your real score of {moves.size}.")
    tab.click("Play again")
    expect results(tab).size == step and is_practicing(tab)
    tab.click("Leave practice")
    tab.press("right")
  }
}

test "the keys play a practice, and don't move or close the debrief beneath it" {
  tab = open_after(:narrows, slow_narrows)
  try_from_step_4(tab)
  for key in "c escape escape right a b enter".words() { tab.press(key) }
  wait(3s)
  expect results(tab)[4..].map(heat => heat.sorted().join(" ")) == ["Aria Bobbin"]
  tab.click("Leave practice")
  expect figure(tab, "step") == "Step 4 of 12"
}

test "leaving a practice drops whatever was under way in it" {
  tab = open_after(:narrows, slow_narrows)
  try_from_step_4(tab)
  button = each("Swim!", "Name the podium")
  pick(tab, "Aria Bobbin")
  tab.click(button)
  pick(tab, "Conga")
  tab.click("Leave practice")
  expect figure(tab, "step") == "Step 4 of 12" and picked(tab).is_empty()
  tab.click("Try from here")
  wait(3s)
  expect figure(tab, "message") == "Pick up to 4 swimmers below for heat 5."
}

test "a reload or a change of round ends a practice" {
  tab = open_after(:narrows, slow_narrows)
  try_from_step_4(tab)
  _ = race(tab, "Aria Bobbin")
  if each(false, true) {
    tab.reload()
  } else {
    open_round(tab, "needle")
    expect not is_practicing(tab) and results(tab).is_empty()
    tab.click("Coach")
    tab.click("No, thanks")
    open_round(tab, "narrows")
  }

  expect figure(tab, "message") == real_win and not is_practicing(tab)
}

test "another tab's play ends a practice only if it's in this round" {
  tab = open_after(:narrows, slow_narrows)
  try_from_step_4(tab)
  _ = race(tab, "Aria Bobbin")
  other = open_tab("/")
  open_round(other, "needle")
  _ = race(other, "Aria Bobbin")
  expect is_practicing(tab) and results(tab).size == 5
  open_round(other, "narrows")
  pick(tab, "Conga Delphi")
  if each(false, true) { tab.click("Swim!") }
  play_again(other)
  wait(3s)
  expect not is_practicing(tab) and results(tab).is_empty() and not tab.is_visible("Debrief")
  expect figure(tab, "message") == "Pick up to 4 swimmers below for heat 1."
    and results(other).is_empty()
}

test "the help explains the debrief and practice, and keeps the arrow keys to itself" {
  tab = open_after(:narrows, slow_narrows)
  tab.click("Debrief")
  tab.click("How to play")
  expect tab.has_text(css(".help"), "The pace is") and tab.has_text(css(".help"), "Try from here")
  expect tab.has_text(css(".help"), "Swim in this order has the swimmers finish")
  for key in ["right", "escape"] { tab.press(key) }
  expect tab.count(css(".help")) == 0 and figure(tab, "step") == "Step 0 of 12"
}

test "no run of clicks and keys breaks a debrief or a practice" {
  set_time_limit(120s)
  tab = open_after(:half_tide, quick_half_tide)
  tab.click("Debrief")
  choose_heat(tab, 7)
  if each(false, true) { tab.click("Try from here") }
  tab.run_random_steps(40)
}
