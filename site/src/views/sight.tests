// A swimmer who gets the focus by keyboard is wholly in sight, with its name.
import test_tabs { BrowserTab, css, open_tab, wait }
import ../planting { plant, saved_after }
import ../player { choose_heat, field, open_round, results }
import ../rules/game { Move }
import ../rules/wins { slow_narrows }
import ./windows { WindowSize, box_of, each_window, is_in_sight, is_inside, open_in }

with test_tabs

// This puts all 24 in one chain.
const chain: List<Move> = [
  :heat([0, 1, 2, 3]), :heat([3, 4, 5, 6]), :heat([6, 7, 8, 9]), :heat([9, 10, 11, 12]),
  :heat([12, 13, 14, 15]), :heat([15, 16, 17, 18]), :heat([18, 19, 20, 21]), :heat([21, 22, 23]),
]

fn debrief_at(step: Int, window: WindowSize) -> BrowserTab {
  tab = open_in(window, slow_narrows)
  tab.click("Debrief")
  choose_heat(tab, step + 1)
  tab
}

fn practice_from_step_8(window: WindowSize) -> BrowserTab {
  tab = debrief_at(8, window)
  tab.click("Try from here")
  tab
}

fn expect_focus_in_sight(tab: BrowserTab, window: WindowSize) {
  frame = tab.bounding_box(css(".diagram .scroller"))
  covers = tab.bounding_boxes(css("#stage, #dossier, .toast"))
  for part in tab.bounding_boxes(css(".token:focus, .token:focus :is(.name, .count)")) {
    expect is_inside(part, box_of(window)) and is_inside(part, frame)
    for cover in covers { expect not part.overlaps(cover) }
  }
}

// Presses Tab through all 24 swimmers and back again, and looks at each.
pub fn tab_through(tab: BrowserTab, window: WindowSize) {
  tab.focus(css(".token[data-name=Aria]"))
  tab.press("shift+tab")
  for key in List.filled(24, "tab") + List.filled(23, "shift+tab") {
    tab.press(key)
    expect_focus_in_sight(tab, window)
  }
}

test "Tab shows each swimmer wholly, where the diagram scrolls sideways" {
  set_time_limit(120s)
  (window, moves) = each(((360, 800), slow_narrows[..8]), ((1366, 768), chain[..]))
  tab = open_in(window, moves)
  expect tab.overflows_horizontally(css(".diagram .scroller"))
  tab_through(tab, window)
}

test "Tab shows each swimmer wholly, where the diagram is tall" {
  set_time_limit(120s)
  window = each((800, 700), (640, 600), (390, 800), (320, 600), (1280, 800))
  tab = open_tab("/")
  tab.resize(window.0, window.1)
  tab.set_reduced_motion(true)
  open_round(tab, "needle")

  // The diagram is made tall by separate heats, and on a phone by ones that form a chain.
  names = field(tab)
  var last_home = names[0]
  for at, three in names.chunks(3) {
    lineup: List<Text> = if window.0 < 640 and at > 0 { three[..2] + [last_home] } else { three }
    for name in lineup { tab.press(name.first_bytes(1).lower_ascii()) }
    tab.press("enter")
    last_home = results(tab)[at][2]
  }

  tab_through(tab, window)
}

test "Tab shows each swimmer wholly, under a debrief's controls or a practice's label" {
  set_time_limit(120s)
  window = each((320, 568), (320, 640), (800, 700), (1280, 500))
  tab = if each(false, true) { practice_from_step_8(window) } else { debrief_at(8, window) }
  tab_through(tab, window)
}

test "at 400% zoom, Tab shows each swimmer in a practice, and Swim! can still be pressed" {
  set_time_limit(120s)
  tab = practice_from_step_8((320, 256))
  tab_through(tab, (320, 256))
  for key in "enter tab enter shift+tab shift+tab shift+tab".words() { tab.press(key) }
  expect tab.is_focused("Swim!") and is_in_sight(tab, "Swim!", (320, 256))
  tab.press("enter")
  wait(3s)
  expect results(tab).size == 9
}

test "a practice's label and buttons stay in sight beside the focus, if there's room" {
  set_time_limit(120s)
  window = each((320, 568), (568, 320))
  tab = practice_from_step_8(window)
  tab.focus(css(".token[data-name=Aria]"))
  for _ in 1..24 {
    tab.press("tab")
    expect is_in_sight(tab, css("#practice, #stage button"), window)
  }
}

// These differ in the diagram's shape, and in what lies over it.
type Scene = fresh | chained | debriefing | practicing_with_notice

fn Scene.open(self, window: WindowSize) -> BrowserTab {
  match self {
    :fresh => open_in(window, [])
    :chained => open_in(window, chain)
    :debriefing => debrief_at(7, window)
    :practicing_with_notice => {
      tab = practice_from_step_8(window)
      damaged = saved_after(:narrows, slow_narrows).replace(`"narrows":2`, `"narrows":2.5`)
      plant(tab, damaged)
      wait(1s)
      expect tab.count(css(".toast")) == 1 and tab.is_visible("Leave practice")
      tab
    }
  }
}

test "in any scene and any window, Tab shows each swimmer wholly" {
  set_time_limit(240s)
  window = each_window()
  tab_through(each(Scene.all).open(window), window)
}

test "the swimmer with the focus stays in sight as the diagram changes" {
  set_time_limit(120s)
  window = each((320, 256), (940, 256))
  tab = Scene.debriefing.open(window)
  tab.set_reduced_motion(each(false, true))
  tab.press_in(css(".token[data-name=Fizz]"), "shift+tab")
  tab.press("tab")
  for key in "right right right left left left left".words() {
    tab.press(key)
    wait(1s)
    expect_focus_in_sight(tab, window)
  }
}

test "only as much gives way as the focus needs, and it sticks again once the focus leaves" {
  set_time_limit(120s)
  (height, loose) = each((568, (0, 0)), (256, (1, 0)), (200, (1, 1)))
  tab = Scene.practicing_with_notice.open((320, height))
  tab.press_in(css(".token[data-name=Aria]"), "tab")
  expect (tab.count(css("#dossier.loose")), tab.count(css("#stage.loose"))) == loose
  for _ in 0..2 { tab.press("shift+tab") }
  expect tab.count(css(".token:focus, .loose")) == 0
}

test "a swimmer in a practice's lanes or on its podium is in sight too, when it has the focus" {
  set_time_limit(120s)
  window = each_window()
  tab = Scene.practicing_with_notice.open(window)
  is_naming = each(false, true)
  if is_naming { tab.press_in("Name the podium", "enter") }
  for initial in "a b c".words() { tab.press(initial) }

  // The course is reached from the top of the page, or from the foot of the diagram.
  (start, key) = each(
    (css("[role=tab][aria-selected=true]"), "tab"),
    (css(".token[data-name=Aria]"), "shift+tab"),
  )
  tab.focus(start)
  var seen = 0
  while seen < 3 {
    tab.press(key)
    if tab.count(css(":is(.starter, .holder):focus")) == 0 { continue }
    seen += 1
    for part in tab.bounding_boxes(css(":focus, :focus .name, :focus + .block b")) {
      expect is_inside(part, box_of(window)) and not part.overlaps(tab.bounding_box(css(".toast")))
    }
  }
}
