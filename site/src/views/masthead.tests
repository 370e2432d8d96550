import json
import test_tabs { BrowserTab, css, open_tab, wait }
import ../logbook { Attempt }
import ../planting { reload_with }
import ../player { field, open_round, results, win_with_the_coach }
import ../rules/game { Move }
import ../rules/ranking { everyone }

with test_tabs

// Whether the round's tab is the marked one, and neither the row nor the window cuts it off.
fn is_marked_in_sight(tab: BrowserTab, round: Round) -> Bool {
  row = tab.bounding_box(css(".rounds"))
  marked = tab.bounding_box(css("[role=tab][aria-selected=true]"))
  tab.texts(css("[role=tab][aria-selected=true]")) == [round.title]
    and row.x <= marked.x
    and marked.x + marked.width <= row.x + row.width
    and marked.y >= 0.0
    and not tab.overflows_horizontally(css("html"))
}

test "on a phone, Next round brings Half Tide's tab into sight" {
  set_time_limit(120s)
  tab = open_tab("/")
  tab.resize(390, 800)
  tab.set_reduced_motion(true)
  open_round(tab, "rock_pool")
  win_with_the_coach(tab)
  wait(1s)
  tab.click("Next round")
  expect is_marked_in_sight(tab, :half_tide)
}

test "the open round's tab is in sight after a reload" {
  set_time_limit(120s)
  tab = open_tab("/")
  tab.resize(each(320, 390, 600), 800)
  for round in Round.all {
    open_round(tab, round.name)
    tab.reload()
    expect is_marked_in_sight(tab, round)
  }
}

// Slides the row to its start, and scrolls the page down past it if the page is long enough.
fn scroll_away(tab: BrowserTab) {
  tab.scroll_by(css(".rounds"), -1000.0, 0.0)
  tab.scroll_by(css("#stage"), 0.0, 150.0)
  wait(1s)
}

// Each way that a round comes to be open, apart from a click on a tab that's wholly in sight.
type Way = next_round | arrow_key | press_on_edge | reload

// Opens `round`, starting from the one before it.
fn Way.follow(self, tab: BrowserTab, round: Round) {
  target = css("[role=tab]:has([data-round={round.name}])")
  match self {
    :next_round => {
      scroll_away(tab)
      tab.click("Next round")
    }
    :arrow_key => tab.press_in(css("[role=tab][aria-selected=true]"), "right")
    :press_on_edge => {
      // As little of the tab shows as the row allows, down to 20 pixels.
      row = tab.bounding_box(css(".rounds"))
      tab.scroll_by(css(".rounds"), tab.bounding_box(target).x + 20.0 - (row.x + row.width), 0.0)
      wait(1s)
      tab.point_at(target, 8.0, 20.0)
      tab.pointer_down()
      tab.pointer_up()
    }
    :reload => {
      open_round(tab, round.name)
      scroll_away(tab)
      tab.reload()

      // The browser puts the page back where it was, so only the row is the page's to move.
      tab.scroll_by(css("#stage"), 0.0, -150.0)
      wait(1s)
    }
  }
}

test "however a round is opened, and at each of the page's layouts, its tab is in sight" {
  set_time_limit(120s)
  tab = open_tab("/")
  tab.resize(each(320, 390, 640, 1100), 700)
  reload_with(tab, save_with_every_round_won())
  way = each(Way.all)
  for round in Round.all[1..] {
    way.follow(tab, round)
    expect is_marked_in_sight(tab, round)
  }

  // The arrow keys wrap around, which crosses the whole row.
  tab.press_in(css("[role=tab][aria-selected=true]"), "right")
  expect is_marked_in_sight(tab, :kelp_cup)
}

// Each round is won by heats of two that put the whole field in order.
fn save_with_every_round_won() -> Text {
  attempts = Map.of(Round.all, round => {
    heats = everyone(round.size - 1).map(swimmer => Move.heat([swimmer, swimmer + 1]))
    answer: List<Int> = if round.goal == :podium { [0, 1, 2] } else { [round.size / 2] }
    (Text(round.name), Attempt { seed: 1, moves: heats + [:announcement(answer)] })
  })

  json.fill(`{"attempts": ?}`, attempts)
}

test "the row can be slid away from the open round, and a heat moves neither it nor the page" {
  tab = open_tab("/")
  tab.resize(390, 600)
  open_round(tab, "deep_middle")
  scroll_away(tab)
  first = tab.bounding_box(css("[data-round=kelp_cup]"))
  expect first.x > 0.0 and first.y < 0.0
  for name in field(tab)[..2] { tab.press(name.first_bytes(1).lower_ascii()) }
  tab.click("Swim!")
  wait(3s)
  expect results(tab).size == 1 and tab.bounding_box(css("[data-round=kelp_cup]")) == first
}
