// What a player does and sees, for the page tests. It knows the swimmers by their names.
import test_tabs { BrowserTab, css, wait }
import ./planting { in_narrows, names_of }
import ./rules/game { Move }

pub fn pick(tab: BrowserTab, names: Str) {
  for name in names.words() { tab.click(css(".token[data-name={name}]")) }
}

// Runs a heat, and returns its finishing order.
pub fn race(tab: BrowserTab, names: Str) -> List<Text> {
  pick(tab, names)
  tab.click("Swim!")
  wait(3s)
  results(tab).last() else panic("the heat has no result")
}

// A real attempt has to agree to this once, and a practice never.
pub fn accept_the_coach(tab: BrowserTab) {
  tab.click("Coach")
  tab.click("Yes, coach me")
}

// Runs the heats that the coach picks, until it has none left.
pub fn follow_the_coach(tab: BrowserTab) {
  loop {
    tab.click("Coach")
    if picked(tab).is_empty() { return }
    _ = race(tab, "")
  }
}

// Makes these moves in a round that `open_after` opened. A heat is picked from last to first, and
// has to end as the move says.
pub fn play_in_narrows(tab: BrowserTab, moves: [Move]) {
  for move in moves {
    match move {
      :heat(heat) => expect race(tab, in_narrows(heat.reversed())) == names_of(:narrows, heat)
      :announcement(named) => call_out(tab, in_narrows(named))
      :coach_asked => panic("these moves need no coach")
    }
  }
}

// Washes a real win away.
pub fn play_again(tab: BrowserTab) {
  tab.click("Play again")
  tab.click("Wash them away")
}

pub fn open_round(tab: BrowserTab, name: Str) { tab.click(css("[data-round={name}]")) }

pub fn field(tab: BrowserTab) -> List<Text> { tab.texts(css(".token .name")) }

pub fn results(tab: BrowserTab) -> List<List<Text>> {
  tab.texts(css(".results li .finish"))
    .map(line => line.split_text(" › ").list().map(name => Text(name)))
}

pub fn figure(tab: BrowserTab, id: Str) -> Text { tab.texts(css("#{id}")).join("") }

pub fn picked(tab: BrowserTab) -> List<Text> { tab.texts(css(".token[aria-pressed=true] .name")) }

pub fn ruled_out(tab: BrowserTab) -> List<Text> { tab.texts(css(".token.out .name")) }

// The number on one of a swimmer's badges, which are "faster" and "slower".
pub fn badge(tab: BrowserTab, name: Str, which: Str) -> Text {
  tab.texts(css(".token[data-name={name}] .count.{which}")).join("")
}

pub fn has_link(tab: BrowserTab, faster: Str, slower: Str) -> Bool {
  tab.count(css(".links path[data-link='{faster} > {slower}']")) == 1
}

pub fn call_out(tab: BrowserTab, names: Str) {
  tab.click(css(".announce"))
  pick(tab, names)
  tab.click("Announce!")
}

// Plays the first six heats of the well-known method, and returns the five who could be second or
// third, along with the winner.
pub fn race_groups_and_winners(tab: BrowserTab) -> (Text, List<Text>) {
  groups = [
    race(tab, "Aria Bobbin Conga Delphi Eddy"),
    race(tab, "Fizz Gala Hiccup Inky Juno"),
    race(tab, "Kipper Lasso Marina Nutmeg Ozzie"),
    race(tab, "Petra Quill Ripple Selkie Tango"),
    race(tab, "Udon Vela Wisp Xeno"),
  ]
  final = race(tab, groups.map(group => group[0]).join(" "))
  ranked = groups.sorted_by(group => final.find(group[0]) else 0)
  (final[0], [ranked[0][1], ranked[0][2], final[1], ranked[1][1], final[2]])
}

pub fn win_the_cup(tab: BrowserTab) -> List<Text> {
  (winner, rivals) = race_groups_and_winners(tab)
  last = race(tab, rivals.join(" "))
  podium: List<Text> = [winner, last[0], last[1]]
  call_out(tab, podium.join(" "))
  podium
}

// Wins the open round at par with the coach, for two pearls.
pub fn win_with_the_coach(tab: BrowserTab) {
  accept_the_coach(tab)
  follow_the_coach(tab)
  announce_those_left(tab)
}

pub fn announce_those_left(tab: BrowserTab) {
  left = field(tab).filter(name => not ruled_out(tab).has(name))
  call_out(tab, left.sorted_by(name => badge(tab, name, "faster")).join(" "))
}

pub fn choose_heat(tab: BrowserTab, number: Int) {
  tab.click(css(".results li:nth-child({number}) button"))
}

pub fn try_from_step_4(tab: BrowserTab) {
  tab.click("Debrief")
  choose_heat(tab, 5)
  tab.click("Try from here")
}

// Each thing that a player can do that saves. None of them waits for a race to finish.
pub type Deed = race | announce | ask_coach | start_over | open_narrows

pub fn Deed.perform(self, tab: BrowserTab) {
  match self {
    :race => {
      pick(tab, field(tab)[..2].join(" "))
      tab.click("Swim!")
    }
    // One name is only enough in a round for the middle.
    :announce => call_out(tab, field(tab)[0])
    :ask_coach => accept_the_coach(tab)
    :start_over => {
      tab.click("Start over")
      tab.click("Wash them away")
    }
    :open_narrows => open_round(tab, "narrows")
  }
}
