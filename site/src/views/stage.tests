// What stays in sight during a debrief and a practice, at each of the page's layouts.
import test_tabs { BrowserTab, css, wait }
import ../planting { open_after }
import ../player { call_out, figure, play_again }
import ../rules/game { Move }
import ../rules/wins { slow_narrows, won_by_coach }
import ./windows { WindowSize, each_window, is_across, is_in_sight, open_in }

with test_tabs

fn open_debrief_in(window: WindowSize) -> BrowserTab {
  tab = open_in(window, slow_narrows)
  expect is_across(tab, "Debrief", window) and is_across(tab, "Next round", window)
  tab.click("Debrief")
  tab
}

fn scroll_to_diagram_foot(tab: BrowserTab, window: WindowSize) {
  diagram = tab.bounding_box(css(".diagram"))
  tab.scroll_by(css("html"), 0.0, diagram.y + diagram.height - F64(window.1))
  wait(500ms)
  scrolled = tab.bounding_box(css(".diagram"))
  expect scrolled.y + scrolled.height <= F64(window.1) + 1.0
}

test "at the foot of the diagram, the step and its controls are in sight, and so is a practice's label" {
  set_time_limit(120s)
  window = each_window()
  tab = open_debrief_in(window)
  scroll_to_diagram_foot(tab, window)
  for (button, step) in [("Next step", 1), ("Next step", 2), ("Previous step", 1)] {
    for target in ["Previous step", "Next step", "Try from here", css("#step")] {
      expect is_in_sight(tab, target, window)
    }

    tab.click(button)
    expect figure(tab, "step") == "Step {step} of 12"
  }

  tab.click("Try from here")
  scroll_to_diagram_foot(tab, window)
  expect is_in_sight(tab, css("#practice"), window) and is_in_sight(tab, "Leave practice", window)
  expect is_in_sight(tab, "Swim in this order", window) and is_in_sight(tab, "Swim!", window)
}

test "a practice's buttons share one row on a phone, with their words inside them" {
  set_time_limit(120s)
  window = (each(320, 390), 640)
  tab = open_debrief_in(window)
  tab.click("Try from here")
  scroll_to_diagram_foot(tab, window)
  for button in ["Coach", "Clear", "Swim in this order", "Swim!"] {
    expect is_in_sight(tab, button, window) and not tab.overflows_horizontally(button)
    expect tab.bounding_box(button).y == tab.bounding_box("Swim!").y
  }
}

test "a long list of results follows the step, and the page stays where it is" {
  set_time_limit(120s)
  tab = open_after(:kelp_cup, won_by_coach(:kelp_cup, List.filled(30, Move.heat([0, 1]))))
  tab.click("Debrief")
  (stage, list) = (tab.bounding_box(css("#stage")), tab.bounding_box(css(".from-top")))
  for key in ["right", "left"] {
    for _ in 0..30 { tab.press(key) }
    row = tab.bounding_box(css("[aria-current=step]"))
    expect list.y - 1.0 <= row.y and row.y + row.height <= list.y + list.height + 1.0
    expect tab.bounding_box(css("#stage")) == stage
  }
}

test "a false call doesn't make a phone scroll sideways, in a practice or a real attempt" {
  window = (each(320, 390), 640)
  tab = open_debrief_in(window)
  tab.click(each("Try from here", "Close debrief"))
  if tab.is_visible("Play again") { play_again(tab) }
  call_out(tab, "Aria Bobbin Conga")
  tab.click("Back to the heats")
  expect figure(tab, "false-calls") == "1" and is_across(tab, "Name the podium", window)
}
