// A swimmer who gets the focus by keyboard is wholly in sight, with its name.
import test_tabs { BoundingBox, BrowserTab, css, wait }
import ../planting { open_after, plant, saved_after }
import ../player { choose_heat, results }
import ../rules/game { Move }
import ../rules/wins { slow_narrows }

with test_tabs

type WindowSize = (Int, Int)

// This puts all 24 in one chain.
const chain: List<Move> = [
  :heat([0, 1, 2, 3]), :heat([3, 4, 5, 6]), :heat([6, 7, 8, 9]), :heat([9, 10, 11, 12]),
  :heat([12, 13, 14, 15]), :heat([15, 16, 17, 18]), :heat([18, 19, 20, 21]), :heat([21, 22, 23]),
]

fn open_in(window: WindowSize, moves: [Move]) -> BrowserTab {
  tab = open_after(:narrows, moves)
  tab.set_reduced_motion(true)
  tab.resize(window.0, window.1)
  tab
}

fn practice_from_step_8(window: WindowSize) -> BrowserTab {
  tab = open_in(window, slow_narrows)
  tab.click("Debrief")
  choose_heat(tab, 9)
  tab.click("Try from here")
  tab
}

fn is_inside(box: BoundingBox, frame: BoundingBox) -> Bool {
  frame.x <= box.x
    and box.x + box.width <= frame.x + frame.width
    and frame.y <= box.y
    and box.y + box.height <= frame.y + frame.height
}

fn is_in_window(box: BoundingBox, window: WindowSize) -> Bool {
  is_inside(box, BoundingBox { x: 0.0, y: 0.0, width: F64(window.0), height: F64(window.1) })
}

fn expect_focus_in_sight(tab: BrowserTab, window: WindowSize) {
  frame = tab.bounding_box(css(".chart .scroller"))
  covers = tab.bounding_boxes(css("#stage, #dossier, .toast"))
  for part in tab.bounding_boxes(css(".token:focus, .token:focus :is(.name, .count)")) {
    expect is_in_window(part, window) and is_inside(part, frame)
    for cover in covers { expect not part.overlaps(cover) }
  }
}

// Presses Tab through all 24 swimmers and back again, and looks at each.
fn tab_through(tab: BrowserTab, window: WindowSize) {
  tab.focus(css(".token[data-name=Aria]"))
  tab.press("shift+tab")
  for key in List.filled(24, "tab") + List.filled(23, "shift+tab") {
    tab.press(key)
    expect_focus_in_sight(tab, window)
  }
}

test "Tab shows each swimmer wholly, where the diagram scrolls sideways" {
  set_time_limit(120s)
  (window, moves) = each(((360, 800), slow_narrows[..8]), ((1366, 768), chain[..]))
  tab = open_in(window, moves)
  expect tab.overflows_horizontally(css(".chart .scroller"))
  tab_through(tab, window)
}

test "at 400% zoom, Tab shows each swimmer in a practice, and Swim! can still be pressed" {
  set_time_limit(120s)
  tab = practice_from_step_8((320, 256))
  tab_through(tab, (320, 256))
  for key in "enter tab enter shift+tab shift+tab shift+tab".words() { tab.press(key) }
  expect tab.is_focused("Swim!") and is_in_window(tab.bounding_box("Swim!"), (320, 256))
  tab.press("enter")
  wait(3s)
  expect results(tab).size == 9
}

test "a practice's label and buttons stay in sight beside the focus, if there's room" {
  set_time_limit(120s)
  window = each((320, 568), (568, 320))
  tab = practice_from_step_8(window)
  tab.focus(css(".token[data-name=Aria]"))
  for _ in 1..24 {
    tab.press("tab")
    for box in tab.bounding_boxes(css("#practice, #stage button")) {
      expect is_in_window(box, window)
    }
  }
}

// These differ in the diagram's shape, and in what lies over it.
type Scene = fresh | chained | debriefing | practicing_with_notice

fn Scene.open(self, window: WindowSize) -> BrowserTab {
  match self {
    :fresh => open_in(window, [])
    :chained => open_in(window, chain)
    :debriefing => {
      tab = open_in(window, slow_narrows)
      tab.click("Debrief")
      choose_heat(tab, 8)
      tab
    }
    :practicing_with_notice => {
      tab = practice_from_step_8(window)
      damaged = saved_after(:narrows, slow_narrows).replace(`"narrows":2`, `"narrows":2.5`)
      plant(tab, damaged)
      wait(1s)
      expect tab.count(css(".toast")) == 1 and tab.is_visible("Leave practice")
      tab
    }
  }
}

// The shortest window of each of the page's layouts.
fn each_window() -> WindowSize {
  each((320, 256), (640, 256), (940, 256), (320, 600), (640, 600))
}

test "in any scene and at each of the page's layouts, Tab shows each swimmer wholly" {
  set_time_limit(240s)
  window = each_window()
  tab_through(each(Scene.all).open(window), window)
}

test "the swimmer with the focus stays in sight as the diagram changes" {
  set_time_limit(120s)
  window = each((320, 256), (940, 256))
  tab = Scene.debriefing.open(window)
  tab.set_reduced_motion(each(false, true))
  tab.press_in(css(".token[data-name=Fizz]"), "shift+tab")
  tab.press("tab")
  for key in "right right right left left left left".words() {
    tab.press(key)
    wait(1s)
    expect_focus_in_sight(tab, window)
  }
}

test "a swimmer in a practice's lanes or on its podium is in sight too, when it has the focus" {
  set_time_limit(120s)
  window = each_window()
  tab = Scene.practicing_with_notice.open(window)
  is_naming = each(false, true)
  if is_naming { tab.press_in("Name the podium", "enter") }
  for initial in "a b c".words() { tab.press(initial) }

  // The course is reached from the top of the page, or from the foot of the diagram.
  (start, key) = each(
    (css("[role=tab][aria-selected=true]"), "tab"),
    (css(".token[data-name=Aria]"), "shift+tab"),
  )
  tab.focus(start)
  var seen = 0
  while seen < 3 {
    tab.press(key)
    if tab.count(css(":is(.starter, .holder):focus")) == 0 { continue }
    seen += 1
    for part in tab.bounding_boxes(css(":focus, :focus .name, :focus + .block b")) {
      expect is_in_window(part, window) and not part.overlaps(tab.bounding_box(css(".toast")))
    }
  }
}
