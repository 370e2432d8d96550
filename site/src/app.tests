import test_tabs { css, open_tab, wait }
import ./player { badge, figure, has_link, pick, picked, race, results, ruled_out }

with test_tabs

test "the page opens with two dozen swimmers and nothing known" {
  tab = open_tab("/")
  expect tab.count(css(".token")) == 24 and tab.count(css(".links path")) == 0
  expect (figure(tab, "heats"), figure(tab, "par"), figure(tab, "contenders")) == ("0", "7", "24")
}

test "a heat takes from two to five, and a second click takes a swimmer out" {
  tab = open_tab("/")
  pick(tab, "Aria")
  expect tab.is_disabled("Swim!")
  pick(tab, "Bobbin Conga Delphi Eddy Fizz Bobbin")
  expect picked(tab) == ["Aria", "Conga", "Delphi", "Eddy"] and not tab.is_disabled("Swim!")
  tab.click("Clear")
  expect picked(tab).is_empty()
}

test "a heat of five draws a chain, and rules out the last two" {
  tab = open_tab("/")
  order = race(tab, "Aria Fizz Juno Quill Xeno")
  expect order.sorted() == ["Aria", "Fizz", "Juno", "Quill", "Xeno"]
  expect order.map(name => badge(tab, name, "faster")) == ["", "1", "2", "3", "4"]
  expect tab.count(css(".links path")) == 4
  for at in 1..5 { expect has_link(tab, order[at - 1], order[at]) }
  expect ruled_out(tab) == order[3..].sorted()
  expect figure(tab, "heats") == "1" and figure(tab, "contenders") == "22"
}

test "a swimmer is ruled out by rivals that it never met" {
  tab = open_tab("/")
  first = race(tab, "Aria Bobbin Conga")
  second = race(tab, "Delphi Eddy Fizz")
  expect ruled_out(tab).is_empty()
  final = race(tab, "{first[0]} {second[0]}")
  beaten = if final[0] == first[0] { second } else { first }
  expect ruled_out(tab) == [beaten[2]] and badge(tab, beaten[2], "faster") == "3"
}

test "each line runs from the faster swimmer's button to the slower one's" {
  tab = open_tab("/")
  order = race(tab, "Aria Bobbin")
  wait(2s)
  faster = tab.bounding_box(css(".token[data-name={order[0]}]"))
  slower = tab.bounding_box(css(".token[data-name={order[1]}]"))
  line = tab.bounding_box(css(".links path"))
  expect (line.x - (faster.x + faster.width / 2.0)).abs() < 3.0
  expect (line.x + line.width - (slower.x + slower.width / 2.0)).abs() < 3.0
  expect (line.y - (faster.y + faster.height / 2.0)).abs() < 3.0
}
