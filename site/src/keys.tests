import test_tabs { css, open_tab, wait }
import ./player { field, figure, open_round, picked, results }

with test_tabs

test "a heat can be picked by initials and started with Enter" {
  tab = open_tab("/")
  tab.click(css(".token[data-name=Udon]"))
  for key in "x q q z".words() { tab.press(key) }
  tab.key_down("a")
  tab.key_repeat("a")
  tab.key_up("a")
  expect picked(tab) == ["Aria", "Udon", "Xeno"]
  tab.press("enter")
  wait(3s)
  expect results(tab).map(heat => heat.sorted().join(" ")) == ["Aria Udon Xeno"]
}

test "Escape backs out, and Enter announces only a full podium, and only once" {
  tab = open_tab("/")
  tab.press("a")
  tab.press("escape")
  expect picked(tab).is_empty()
  tab.click("Name the podium")
  for key in "a b enter".words() { tab.press(key) }
  expect figure(tab, "false-calls") == ""
  for key in "c enter".words() { tab.press(key) }
  expect tab.count(css(".ranking li")) == 24
  tab.press("enter")
  expect figure(tab, "false-calls") == "1" and results(tab).is_empty()
}

test "Escape drops a half-made announcement at no cost" {
  tab = open_tab("/")
  tab.click("Name the podium")
  tab.press("a")
  expect tab.count(css(".podium")) == 1
  tab.press("escape")
  expect tab.count(css(".podium")) == 0
    and picked(tab).is_empty()
    and figure(tab, "false-calls") == ""
}

test "Enter on Clear doesn't start the heat" {
  tab = open_tab("/")
  for key in "a b".words() { tab.press(key) }
  tab.press_in("Clear", "enter")
  wait(3s)
  expect picked(tab).is_empty() and results(tab).is_empty()
}

test "the initials of those who sit a round out do nothing" {
  tab = open_tab("/")
  open_round(tab, "rock_pool")
  present = field(tab).map(name => name.first_bytes(1).lower_ascii())
  for key in "a b c d e f g h i j k l m n o p q r s t u v w x".words() {
    if not present.has(key) { tab.press(key) }
  }

  expect picked(tab).is_empty()
}

test "keys don't reach the game from the help" {
  tab = open_tab("/")
  tab.click("How to play")
  tab.press("a")
  tab.click("Dive in")
  expect picked(tab).is_empty() and tab.count(css("dialog")) == 0
}

test "an initial can be typed as the capital that it's shown as" {
  tab = open_tab("/")
  tab.press("shift+a")
  expect picked(tab) == ["Aria"]
}

test "each initial picks its own swimmer, with or without Shift, but not with Ctrl or Alt" {
  tab = open_tab("/")
  (held, picks) = each(("", true), ("shift+", true), ("ctrl+", false), ("alt+", false))
  for name in field(tab) {
    tab.press("{held}{name.first_bytes(1).lower_ascii()}")
    expect picked(tab).join(" ") == if picks { name } else { "" }
    tab.press("escape")
  }
}
