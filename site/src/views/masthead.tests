import test_tabs { BrowserTab, css, open_tab, wait }
import ../player { open_round, win_with_the_coach }

with test_tabs

// Whether the round's tab is the marked one, and neither the row nor the window cuts it off.
fn is_marked_in_sight(tab: BrowserTab, round: Round) -> Bool {
  row = tab.bounding_box(css(".rounds"))
  marked = tab.bounding_box(css("[role=tab][aria-selected=true]"))
  tab.texts(css("[role=tab][aria-selected=true]")) == [round.title]
    and row.x <= marked.x
    and marked.x + marked.width <= row.x + row.width
    and marked.y >= 0.0
    and not tab.overflows_horizontally(css("html"))
}

test "on a phone, Next round brings Half Tide's tab into sight" {
  set_time_limit(120s)
  tab = open_tab("/")
  tab.resize(390, 800)
  tab.set_reduced_motion(true)
  open_round(tab, "rock_pool")
  win_with_the_coach(tab)
  wait(1s)
  tab.click("Next round")
  expect is_marked_in_sight(tab, :half_tide)
}

test "the open round's tab is in sight after a reload" {
  set_time_limit(120s)
  tab = open_tab("/")
  tab.resize(each(320, 390, 600), 800)
  for round in Round.all {
    open_round(tab, round.name)
    tab.reload()
    expect is_marked_in_sight(tab, round)
  }
}
