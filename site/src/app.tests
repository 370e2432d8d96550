import test_tabs { css, open_blank_tab, open_tab, wait }
import ./player { badge, call_out, field, figure, has_link, pick, picked, race, results, ruled_out }

with test_tabs

test "the page opens with two dozen swimmers and nothing known" {
  tab = open_tab("/")
  expect tab.count(css(".token")) == 24 and tab.count(css(".links path")) == 0
  expect (figure(tab, "heats"), figure(tab, "par"), figure(tab, "contenders")) == ("0", "7", "24")
}

test "a heat takes from two to five, and a second click takes a swimmer out" {
  tab = open_tab("/")
  pick(tab, "Aria")
  expect tab.is_disabled("Swim!")
  pick(tab, "Bobbin Conga Delphi Eddy Fizz Bobbin")
  expect picked(tab) == ["Aria", "Conga", "Delphi", "Eddy"] and not tab.is_disabled("Swim!")
  tab.click("Clear")
  expect picked(tab).is_empty()
}

test "a heat of five draws a chain, and rules out the last two" {
  tab = open_tab("/")
  order = race(tab, "Aria Fizz Juno Quill Xeno")
  expect order.sorted() == ["Aria", "Fizz", "Juno", "Quill", "Xeno"]
  expect order.map(name => badge(tab, name, "faster")) == ["", "1", "2", "3", "4"]
  expect tab.count(css(".links path")) == 4
  for at in 1..5 { expect has_link(tab, order[at - 1], order[at]) }
  expect ruled_out(tab) == order[3..].sorted()
  expect figure(tab, "heats") == "1" and figure(tab, "contenders") == "22"
}

test "a swimmer is ruled out by rivals that it never met" {
  tab = open_tab("/")
  first = race(tab, "Aria Bobbin Conga")
  second = race(tab, "Delphi Eddy Fizz")
  expect ruled_out(tab).is_empty()
  final = race(tab, "{first[0]} {second[0]}")
  beaten = if final[0] == first[0] { second } else { first }
  expect ruled_out(tab) == [beaten[2]] and badge(tab, beaten[2], "faster") == "3"
}

test "each line runs from the faster swimmer's button to the slower one's" {
  tab = open_tab("/")
  order = race(tab, "Aria Bobbin")
  wait(2s)
  faster = tab.bounding_box(css(".token[data-name={order[0]}]"))
  slower = tab.bounding_box(css(".token[data-name={order[1]}]"))
  line = tab.bounding_box(css(".links path"))
  expect (line.x - (faster.x + faster.width / 2.0)).abs() < 3.0
  expect (line.x + line.width - (slower.x + slower.width / 2.0)).abs() < 3.0
  expect (line.y - (faster.y + faster.height / 2.0)).abs() < 3.0
}

test "a result is held back until the finish, and then the course and the list agree" {
  tab = open_tab("/")
  pick(tab, "Aria Bobbin Conga Delphi")
  tab.double_click("Swim!")
  wait(2s)
  expect figure(tab, "message") == "They're off!" and results(tab).is_empty()
  expect tab.count(css(".links path")) == 0 and tab.count(css(".placing")) == 0
  wait(1s)
  [order] = results(tab) else panic("there should be one heat")
  expect tab.texts(css(".placing")).sorted()
    == ["1st {order[0]}", "2nd {order[1]}", "3rd {order[2]}", "4th {order[3]}"]
  expect figure(tab, "message") == "{order[0]} wins heat 1. {order[3]} is off the podium."
}

test "the next heat can be picked during a race, but can't start" {
  tab = open_tab("/")
  pick(tab, "Aria Bobbin")
  tab.click("Swim!")
  pick(tab, "Conga Delphi")
  expect tab.is_disabled("Swim!") and tab.count(css(".racer")) == 2
  wait(3s)
  expect tab.texts(css(".starter")) == ["Conga", "Delphi"] and not tab.is_disabled("Swim!")
  tab.click("Take out Conga")
  expect picked(tab) == ["Delphi"]
}

test "a swimmer who doesn't fit on the course is turned away with a reason" {
  tab = open_tab("/")
  pick(tab, "Aria Bobbin Conga Delphi Eddy Fizz")
  expect figure(tab, "message") == "There's no room for Fizz. Take someone out first."
}

test "pointing at a swimmer lights up its chains, and says why it's out" {
  tab = open_tab("/")
  order = race(tab, "Aria Bobbin Conga Delphi Eddy")
  _ = race(tab, "Fizz Gala")
  tab.hover(css(".token[data-name={order[3]}]"))
  ahead = order[..3].sorted()
  expect tab.texts(css(".token.ahead .name")) == ahead
    and tab.texts(css(".token.behind .name")) == [order[4]]
  expect tab.count(css(".links .ahead")) == 3 and tab.count(css(".links .behind")) == 1
  expect figure(tab, "dossier")
    == "{order[3]} is off the podium: {ahead[0]}, {ahead[1]} and {ahead[2]} must be faster."
  tab.hover(css(".token[data-name={order[1]}]"))
  expect figure(tab, "dossier") == "{order[1]} could be anywhere from 2nd to 21st."
  tab.hover(css("h1"))
  expect tab.count(css(".ahead, .behind")) == 0
}

test "the caption says to tap a swimmer on a touch screen, and to point at one with a mouse" {
  (has_touch_screen, verb) = each((true, "Tap"), (false, "Point at"))
  tab = open_blank_tab()
  if has_touch_screen { tab.add_touch_screen() }
  tab.resize(each(390, 1280), 800)
  tab.visit("/")
  order = race(tab, "Aria Bobbin")
  expect figure(tab, "dossier")
    == "{verb} a swimmer to see who must be faster, and who must be slower."
  token = css(".token[data-name={order[0]}]")
  if has_touch_screen { tab.tap(token) } else { tab.hover(token) }
  expect figure(tab, "dossier") == "{order[0]} could be anywhere from 1st to 23rd."
}

test "every tap singles out the swimmer who was tapped, whoever was tapped before" {
  set_time_limit(120s)
  tab = open_blank_tab()
  tab.add_touch_screen()
  tab.visit("/")
  for name in "Aria Aria Aria Bobbin Aria Bobbin Bobbin".words() {
    tab.tap(css(".token[data-name={name}]"))
    wait(1s)
    expect figure(tab, "dossier") == "{name} hasn't raced, and could finish anywhere."
  }

  tab.tap(css("h1"))
  expect figure(tab, "dossier").starts_with("These are the swimmers.")
}

test "on a phone the page fits, and the fastest is at the top" {
  tab = open_tab("/")
  tab.resize(390, 800)
  order = race(tab, "Aria Bobbin Conga")
  wait(1s)
  [first, second, third] =
    order.map(name => tab.bounding_box(css(".token[data-name={name}]"))) else panic("three raced")
  expect first.y < second.y < third.y
  line = tab.bounding_box(css(".links path[data-link^={order[0]}]"))
  expect (line.y - (first.y + first.height / 2.0)).abs() < 3.0
    and (line.x - (first.x + first.width / 2.0)).abs() < 3.0
  expect not tab.overflows_horizontally(css("html"))
}

test "no run of clicks, keys and reloads breaks the page" {
  set_time_limit(120s)
  open_tab("/").run_random_steps(200)
}

test "with reduced motion a result comes at once, and the course has the winner nearest the line" {
  tab = open_tab("/")
  tab.set_reduced_motion(true)
  pick(tab, "Aria Bobbin Conga")
  tab.click("Swim!")
  [order] = results(tab) else panic("there should be one heat")
  lefts = order.map(name => tab.bounding_box(css(".racer [data-creature={name}]")).x)
  expect lefts[0] < lefts[1] < lefts[2]
}

test "five groups, their winners and those still in it win The Kelp Cup in par" {
  tab = open_tab("/")
  winners = field(tab).chunks(5).map(group => race(tab, group.join(" "))[0])
  expect results(tab)[4].sorted() == ["Udon", "Vela", "Wisp", "Xeno"]
  fastest = race(tab, winners.join(" "))[0]
  expect figure(tab, "contenders") == "6"
  out = ruled_out(tab)
  last = race(tab, field(tab).filter(name => name != fastest and not out.has(name)).join(" "))
  call_out(tab, "{fastest} {last[0]} {last[1]}")
  expect figure(tab, "message") == "Proved in 7 heats. That's par."
  expect tab.count(css(".bar .earned")) == 3
}
