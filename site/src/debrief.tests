import test_tabs { BrowserTab, css, open_tab, wait }
import ./player {
  call_out, choose_heat, field, figure, names_of, open_after, open_round, pick, picked, race,
  results, save_key,
}
import ./rules/game { Move }
import ./rules/round { Round }
import ./rules/wins { slow_narrows }

with test_tabs

fn open_debrief(round: Round, moves: [Move]) -> BrowserTab {
  tab = open_after(round, moves)
  tab.click("Debrief")
  tab
}

// Reads something at each step, from the one that's shown to the last.
fn at_each_step<T: Owned>(tab: BrowserTab, look: fn() -> T) -> List<T> {
  var seen: List<T> = [look()]
  while not tab.is_disabled("Next step") {
    tab.click("Next step")
    seen.push(look())
  }

  seen
}

test "only a win offers a debrief, whichever release saved it, and closing shows the win again" {
  tab = open_after(:narrows, slow_narrows[..12], area: each(:unsent, :local))
  expect not tab.is_visible("Debrief")
  call_out(tab, names_of(:narrows, [0, 10, 1]).join(" "))
  win = tab.screen()
  tab.click("Debrief")
  expect figure(tab, "step") == "Step 0 of 12" and tab.count(css(".won")) == 0
  tab.click("Next step")
  if each(false, true) { tab.press("escape") } else { tab.click("Close debrief") }
  expect tab.screen() == win
  tab.click("Debrief")
  expect figure(tab, "step") == "Step 0 of 12"
}

test "an earlier release's win has a debrief, which has no step for a move that was ignored" {
  moves: List<Move> = [:heat([0, 1, 2, 3]), :heat([1, 0])] + slow_narrows[1..] + [:heat([5, 9])]
  tab = open_after(:narrows, moves, area: :local)
  tab.click("Debrief")
  expect at_each_step(tab, () => figure(tab, "contenders")).join(" ")
    == "24 23 22 21 20 19 18 17 17 12 7 4 3"
}

test "the buttons and the arrow keys move a step at a time, and stop at either end" {
  tab = open_debrief(:narrows, slow_narrows)
  tab.press("left")
  expect figure(tab, "step") == "Step 0 of 12" and tab.is_disabled("Previous step")
  tab.key_down("right")
  tab.key_repeat("right")
  tab.key_up("right")
  expect figure(tab, "step") == "Step 2 of 12"
  tab.click("Previous step")
  expect at_each_step(tab, () => figure(tab, "step"))
    == List.filled_by(12, at => "Step {at + 1} of 12")
  tab.press("right")
  expect figure(tab, "step") == "Step 12 of 12"
  tab.press("left")
  expect figure(tab, "step") == "Step 11 of 12"
}

// All that the diagram shows and says, but for the rings.
fn diagram(tab: BrowserTab) -> List<Text> {
  [figure(tab, "heats"), figure(tab, "contenders"), "{tab.count(css(".links path"))} lines"]
    + tab.texts(css(".token"))
    + tab.texts(css(".token.out, .token.named"))
    + field(tab)
      .map(name => tab.attribute(css(".token[data-name={name}]"), "aria-description") else "")
}

test "at each step the diagram is as it was then" {
  set_time_limit(120s)
  tab = open_debrief(:narrows, slow_narrows)
  for step, shown in at_each_step(tab, () => diagram(tab)) {
    expect shown == diagram(open_after(:narrows, slow_narrows[..step]))
  }
}

test "choosing a heat goes to the step before it, which names it and rings it" {
  tab = open_debrief(:narrows, slow_narrows)
  choose_heat(tab, 5)
  heat = names_of(:narrows, [0, 13, 14, 15])
  expect figure(tab, "step") == "Step 4 of 12" and tab.count(css(".results li")) == 12
  expect tab.texts(css("[aria-current=step] .finish")) == [heat.join(" › ")]
  expect tab.texts(css("#ran-next .name")) == heat
    and tab.texts(css(".token.ran .name")) == heat.sorted()
  tab.hover(css(".token[data-name={heat[1]}]"))
  expect figure(tab, "dossier") == "{heat[1]} hasn't raced, and could finish anywhere."
  choose_heat(tab, 12)
  tab.click("Next step")
  expect figure(tab, "ran-next") == "You ran no more heats, and named the podium."
  expect tab.count(css(".token.ran, [aria-current=step]")) == 0
}

test "nothing can be picked, raced or washed away in a debrief" {
  tab = open_debrief(:narrows, slow_narrows)
  saved = tab.stored(:unsent, save_key)
  pick(tab, "Aria Bobbin")
  for key in "c d enter".words() { tab.press(key) }
  wait(3s)
  expect picked(tab).is_empty() and figure(tab, "step") == "Step 0 of 12"
  expect not tab.is_visible("Start over") and tab.stored(:unsent, save_key) == saved
}

test "a reload or a change of round ends a debrief" {
  tab = open_debrief(:narrows, slow_narrows)
  choose_heat(tab, 12)
  if each(false, true) {
    tab.reload()
  } else {
    open_round(tab, "rock_pool")
    expect figure(tab, "step") == "" and field(tab).size == 9
    open_round(tab, "narrows")
  }

  expect figure(tab, "step") == ""
    and figure(tab, "message") == "Proved in 12 heats. That's 2 over par."
}

test "another tab's play ends a debrief only if it's in this round" {
  tab = open_debrief(:narrows, slow_narrows)
  choose_heat(tab, 5)
  other = open_tab("/")
  open_round(other, "needle")
  _ = race(other, "Aria Bobbin")
  expect figure(tab, "step") == "Step 4 of 12"
  open_round(other, "narrows")
  other.click("Play again")
  wait(1s)
  expect figure(tab, "step") == "" and results(tab).is_empty() and not tab.is_visible("Debrief")
}
