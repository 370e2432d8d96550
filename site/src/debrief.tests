import test_tabs { BrowserTab, css, open_tab, wait }
import ./planting { names_of, open_after, saved_text }
import ./player {
  call_out, choose_heat, field, figure, open_round, pick, picked, play_again, race, results,
  win_with_the_coach,
}
import ./rules/game { Move }
import ./rules/round { Round }
import ./rules/wins { quick_half_tide, slow_narrows, unlucky_cup, won_by_coach }

with test_tabs

fn open_debrief(round: Round, moves: [Move]) -> BrowserTab {
  tab = open_after(round, moves)
  tab.click("Debrief")
  wait(1s)
  tab
}

// Reads something at each step, from the one that's shown to the last.
fn at_each_step<T: Owned>(tab: BrowserTab, look: fn() -> T) -> List<T> {
  var seen: List<T> = [look()]
  while not tab.is_disabled("Next step") {
    tab.click("Next step")
    seen.push(look())
  }

  seen
}

test "only a win offers a debrief, whichever release saved it, and closing shows the win again" {
  tab = open_after(:narrows, slow_narrows[..12], area: each(:unsent, :local))
  expect not tab.is_visible("Debrief")
  call_out(tab, names_of(:narrows, [0, 10, 1]).join(" "))
  win = tab.screen()
  tab.click("Debrief")
  expect figure(tab, "step") == "Step 0 of 12" and tab.count(css(".won")) == 0
  tab.click("Next step")
  if each(false, true) { tab.press("escape") } else { tab.click("Close debrief") }
  expect tab.screen() == win
  tab.click("Debrief")
  expect figure(tab, "step") == "Step 0 of 12"
}

test "an earlier release's win has a debrief, which has no step for a move that was ignored" {
  moves: List<Move> = [:heat([0, 1, 2, 3]), :heat([1, 0])] + slow_narrows[1..] + [:heat([5, 9])]
  tab = open_after(:narrows, moves, area: :local)
  tab.click("Debrief")
  expect at_each_step(tab, () => figure(tab, "contenders")).join(" ")
    == "24 23 22 21 20 19 18 17 17 12 7 4 3"
}

test "the buttons and the arrow keys move a step at a time, and stop at either end" {
  tab = open_debrief(:narrows, slow_narrows)
  tab.press("left")
  expect figure(tab, "step") == "Step 0 of 12" and tab.is_disabled("Previous step")
  tab.key_down("right")
  tab.key_repeat("right")
  tab.key_up("right")
  expect figure(tab, "step") == "Step 2 of 12"
  tab.click("Previous step")
  expect at_each_step(tab, () => figure(tab, "step"))
    == List.filled_by(12, at => "Step {at + 1} of 12")
  tab.press("right")
  expect figure(tab, "step") == "Step 12 of 12"
  tab.press("left")
  expect figure(tab, "step") == "Step 11 of 12"
}

// All that the diagram shows and says, but for the rings.
fn diagram(tab: BrowserTab) -> List<Text> {
  [figure(tab, "heats"), figure(tab, "contenders"), "{tab.count(css(".links path"))} lines"]
    + tab.texts(css(".token"))
    + tab.texts(css(".token.out, .token.named"))
    + field(tab)
      .map(name => tab.attribute(css(".token[data-name={name}]"), "aria-description") else "")
}

test "at each step the diagram is as it was then" {
  set_time_limit(480s)
  tab = open_debrief(:narrows, slow_narrows)
  for step, shown in at_each_step(tab, () => diagram(tab)) {
    expect shown == diagram(open_after(:narrows, slow_narrows[..step]))
  }
}

test "choosing a heat goes to the step before it, which names it and rings it" {
  tab = open_debrief(:narrows, slow_narrows)
  choose_heat(tab, 5)
  heat = names_of(:narrows, [0, 13, 14, 15])
  expect figure(tab, "step") == "Step 4 of 12" and tab.count(css(".results li")) == 12
  expect tab.texts(css("[aria-current=step] .finish")) == [heat.join(" › ")]
  expect tab.texts(css("#ran-next .name")) == heat
    and tab.texts(css(".token.ran .name")) == heat.sorted()
  tab.hover(css(".token[data-name={heat[1]}]"))
  expect figure(tab, "dossier") == "{heat[1]} hasn't raced, and could finish anywhere."
  choose_heat(tab, 12)
  tab.click("Next step")
  expect figure(tab, "ran-next") == "You ran no more heats, and named the podium."
  expect tab.count(css(".token.ran, [aria-current=step]")) == 0
}

test "nothing can be picked, raced or washed away in a debrief" {
  tab = open_debrief(:narrows, slow_narrows)
  saved = saved_text(tab)
  pick(tab, "Aria Bobbin")
  for key in "c d enter".words() { tab.press(key) }
  wait(3s)
  expect picked(tab).is_empty() and figure(tab, "step") == "Step 0 of 12"
  expect not tab.is_visible("Name the podium")
  expect not tab.is_visible("Start over") and saved_text(tab) == saved
}

test "a reload or a change of round ends a debrief" {
  tab = open_debrief(:narrows, slow_narrows)
  choose_heat(tab, 12)
  if each(false, true) {
    tab.reload()
  } else {
    open_round(tab, "rock_pool")
    expect figure(tab, "step") == "" and field(tab).size == 9
    open_round(tab, "narrows")
  }

  expect figure(tab, "step") == ""
    and figure(tab, "message") == "Proved in 12 heats. That's 2 over par."
}

test "another tab's play ends a debrief only if it's in this round" {
  tab = open_debrief(:narrows, slow_narrows)
  choose_heat(tab, 5)
  other = open_tab("/")
  open_round(other, "needle")
  _ = race(other, "Aria Bobbin")
  expect figure(tab, "step") == "Step 4 of 12"
  open_round(other, "narrows")
  play_again(other)
  wait(1s)
  expect figure(tab, "step") == "" and results(tab).is_empty() and not tab.is_visible("Debrief")
}

fn shown_paces(tab: BrowserTab) -> Text { at_each_step(tab, () => figure(tab, "pace")).join(" ") }

// Each marked heat's number and its mark, as in "5 cost 1".
fn marks(tab: BrowserTab) -> List<Text> {
  var marked = List<Text>()
  for number in 1..=tab.count(css(".results li")) {
    for mark in tab.texts(css(".results li:nth-child({number}) .heat-mark")) {
      marked.push("{number} {mark}")
    }
  }

  marked
}

test "after following the coach, every pace is par and every heat is the coach's" {
  set_time_limit(120s)
  round = each(Round.all)
  tab = open_debrief(round, [:coach_asked] + won_by_coach(round))
  expect marks(tab).is_empty()
  steps = at_each_step(tab, () => {
    ran = tab.texts(css("#ran-next .name")).sorted()
    expect tab.texts(css("#coach-next .name")).sorted() == ran
    expect tab.texts(css(".token.advised .name")) == ran
    (figure(tab, "pace"), ran.is_empty())
  })

  expect steps == List.filled_by(round.par + 1, step => ("{round.par}", step == round.par))
}

test "two heats in The Narrows cost one each, and the coach would have left out the leader" {
  tab = open_debrief(:narrows, slow_narrows)
  expect shown_paces(tab) == "10 10 10 10 10 11 11 11 12 12 12 12 12"
  expect marks(tab) == ["5 cost 1", "8 cost 1"]
  choose_heat(tab, 5)
  advised = names_of(:narrows, [13, 14, 15, 16])
  expect tab.texts(css("#coach-next .name")) == advised
  expect tab.texts(css(".token.advised .name")) == advised.sorted()
  expect tab.texts(css("#ran-next .heat-mark")) == ["cost 1"]
}

test "a heat in Half Tide saves one" {
  tab = open_debrief(:half_tide, quick_half_tide)
  expect shown_paces(tab) == "8 8 8 8 7 7 7 7" and marks(tab) == ["4 saved 1"]
}

test "a full heat of newcomers that moves the pace is marked as luck, wherever it's named" {
  tab = open_debrief(:kelp_cup, unlucky_cup)
  expect marks(tab) == ["1 luck +1", "4 luck −1"] and shown_paces(tab) == "7 8 8 8 7 7 7 7"
  for (number, mark) in [(1, "luck +1"), (4, "luck −1")] {
    choose_heat(tab, number)
    expect tab.texts(css("#ran-next .heat-mark")) == [mark]
  }

  expect tab.count(css(".heat-mark.luck")) == 3 and tab.count(css(".saved")) == 0
  expect tab.has_text(css(".results"), "Luck can play a part in a cost or a saving too.")
}

test "a first heat is only luck if it's as full as the coach's" {
  set_time_limit(120s)
  (round, first, mark) = each(
    (Round.deep_middle, Move.heat([1, 2, 4, 13, 21]), "1 luck −1"),
    (Round.kelp_cup, Move.heat([0, 1]), "1 cost 2"),
  )

  tab = open_debrief(round, won_by_coach(round, [first]))
  expect figure(tab, "step") == "Step 0 of 9" and marks(tab) == [mark]
}

// It has a false call, the coach's seven heats, and then the first of them again.
fn overrun_cup() -> List<Move> {
  coached = won_by_coach(:kelp_cup)
  [:announcement([0, 1, 2]), :coach_asked] + coached[..7] + [coached[0], coached[7]]
}

test "a heat that's run after the answer was proved costs one, and a false call is no step" {
  tab = open_debrief(:kelp_cup, overrun_cup())
  is_proved = at_each_step(tab, () => tab.is_visible("The answer was already proved."))
  expect is_proved == List.filled_by(9, step => step >= 7)
  expect tab.count(css(".token.advised")) == 0
  choose_heat(tab, 1)
  expect shown_paces(tab) == "7 7 7 7 7 7 7 7 8" and marks(tab) == ["8 cost 1"]
  expect figure(tab, "debrief-calls") == "You made 1 false call, which the pace leaves out."
}

fn drawn(tab: BrowserTab, part: Str) -> Text {
  tab.attribute(css(".pace-chart .{part}"), "d") else ""
}

test "the chart draws each pace against par, and marks the step" {
  tab = open_debrief(:kelp_cup, overrun_cup())
  choose_heat(tab, 3)
  expect drawn(tab, "line")
    == "M0 100L12.5 100L25 100L37.5 100L50 100L62.5 100L75 100L87.5 100L100 50"
  expect drawn(tab, "par") == "M0 100H100" and drawn(tab, "dot") == "M25 100h0"
  expect tab.texts(css(".tick")) == ["Par 7", "9"]
}

test "the chart has room under par, and says whose pace it is" {
  tab = open_debrief(:half_tide, quick_half_tide)
  expect drawn(tab, "par").starts_with("M0 66.6") and drawn(tab, "line").ends_with("L100 100")
  expect tab.texts(css(".tick")) == ["Par 8", "10", "7"]
  expect tab.has_text(css("figcaption"), "It's the coach's, and not the best possible.")
  expect figure(tab, "debrief-calls") == "You made no false calls."
}

test "one round's paces never show in another's debrief" {
  tab = open_debrief(:narrows, slow_narrows)
  open_round(tab, "rock_pool")
  win_with_the_coach(tab)
  open_round(tab, "narrows")
  tab.click("Debrief")
  wait(each(0ms, 5ms, 25ms, 1s))
  open_round(tab, "rock_pool")
  always(
    () => figure(tab, "pace") is "" | "…" | "4" and marks(tab).is_empty(),
    () => {
      tab.click("Debrief")
      wait(1s)
      expect shown_paces(tab) == "4 4 4 4 4"
    },
  )
}

test "after 300 heats in The Deep Middle, the open step's pace comes first and the rest fill in" {
  set_time_limit(480s)
  coached = won_by_coach(:deep_middle)
  tab = open_after(:deep_middle, coached[..7] + List.filled(290, coached[0]) + coached[7..])
  tab.click("Debrief")
  choose_heat(tab, 200)
  expect figure(tab, "step") == "Step 199 of 300" and figure(tab, "pace") == "…"
  wait(50ms)
  expect figure(tab, "pace") == "202" and 0 < tab.count(css(".results .heat-mark")) < 10
  expect drawn(tab, "line").count("M") == 2
  tab.press("left")
  expect figure(tab, "step") == "Step 198 of 300"
  wait(10s)
  expect marks(tab) == List.filled_by(290, at => "{at + 8} cost 1")
}

test "on a round's tab, the arrow keys change the round and end the debrief" {
  tab = open_debrief(:narrows, slow_narrows)
  choose_heat(tab, 5)
  expect figure(tab, "step") == "Step 4 of 12"
  tab.press_in(css("[role=tab][aria-selected=true]"), "right")
  expect tab.texts(css(".brief h2")) == ["The Needle"] and figure(tab, "step") == ""
  tab.press("left")
  expect tab.texts(css(".brief h2")) == ["The Narrows"] and figure(tab, "step") == ""
  expect figure(tab, "message") == "Proved in 12 heats. That's 2 over par."
}
