// A referee, who checks the page against the spec while whole rounds are played. It works
// everything out from the names in the list of results, and uses none of the code in rules/.
import random
import test_tabs { BrowserTab, css, open_tab }
import ./player { badge, call_out, field, figure, has_link, open_round, race, results, ruled_out }

with test_tabs

// `wanted` has the places to be named, counted from 0. `beats` has each (faster, slower) pair.
data Referee {
  names: List<Text>,
  wanted: List<Int>,
  heats: List<List<Text>> = [],
  beats: Set<(Text, Text)> = Set(),
  false_calls: Int = 0,
}

fn Referee.faster(self, name: Text) -> List<Text> {
  @names.filter(other => @beats.has((other, name)))
}

fn Referee.slower(self, name: Text) -> List<Text> {
  @names.filter(other => @beats.has((name, other)))
}

fn Referee.note(edit self, heat: List<Text>) {
  @heats.push(heat)
  for at in 1..heat.size {
    ahead = @faster(heat[at - 1]) + [heat[at - 1]]
    behind = @slower(heat[at]) + [heat[at]]
    for a in ahead {
      for b in behind { @beats.add((a, b)) }
    }
  }
}

fn Referee.is_out(self, name: Text) -> Bool {
  if @wanted.size == 3 { return @faster(name).size >= 3 }
  max(@faster(name).size, @slower(name).size) * 2 > @names.size
}

// The contenders who are still in no known order with someone, those with the fewest ahead first.
fn Referee.unplaced(self) -> List<Text> {
  @names
    .filter(name => not @is_out(name) and @faster(name).size + @slower(name).size < @names.size - 1)
    .sorted_by(name => @faster(name).size)
}

// An answer that could be right, and is once nobody is unplaced.
fn Referee.best_guess(self) -> List<Text> {
  order = @names.sorted_by(name => @faster(name).size - @slower(name).size * Int(@wanted.size == 1))
  @wanted.map(place => order[place])
}

fn Referee.check_board(self, tab: BrowserTab) {
  expect results(tab) == @heats and figure(tab, "heats") == "{@heats.size}"
  expect figure(tab, "false-calls") == if @false_calls == 0 { "" } else { "{@false_calls}" }

  // Some strict ranking fits just when no chain of results leads back to where it began.
  expect not @names.any(name => @beats.has((name, name)))
  out = @names.filter(name => @is_out(name))
  expect ruled_out(tab) == out and figure(tab, "contenders") == "{@names.size - out.size}"
}

fn Referee.check_diagram(self, tab: BrowserTab) {
  var links = 0
  for name in @names {
    (faster, slower) = (@faster(name), @slower(name))
    is_too_fast = @wanted.size == 1 and slower.size * 2 > @names.size
    shows_slower = @wanted.size == 1 and (is_too_fast or not @is_out(name))
    expect badge(tab, name, "faster") == if is_too_fast { "" } else { tally(faster) }
    expect badge(tab, name, "slower") == if shows_slower { tally(slower) } else { "" }
    for next in slower {
      if slower.any(between => @beats.has((between, next))) { continue }
      expect has_link(tab, name, next)
      links += 1
    }
  }

  expect tab.count(css(".links path")) == links
}

fn tally(names: [Text]) -> Text {
  if names.is_empty() { "" } else { "{names.size}" }
}

fn Referee.call_too_soon(edit self, tab: BrowserTab) {
  guess = @best_guess()
  call_out(tab, guess.join(" "))
  ranking = tab.texts(css(".ranking .name"))
  expect ranking.sorted() == @names and @wanted.map(place => ranking[place]) != guess
  for heat in @heats { expect ranking.filter(name => heat.has(name)) == heat }
  tab.click("Back to the heats")
  @false_calls += 1
}

// Most heats have two unplaced contenders and a few others at random. Some are followed by a
// premature announcement, or a reload.
fn referee_a_round(round: Str, wanted: List<Int>, seed: Int) {
  tab = open_tab("/")
  open_round(tab, round)
  lanes = tab.count(css(".lane"))
  var rng = random.new(seed), referee = Referee { names: field(tab), wanted }
  while referee.unplaced().size > 0 {
    if rng.below(4) == 0 or referee.unplaced().size <= 2 { referee.call_too_soon(tab) }
    if rng.below(8) == 0 { tab.reload() }
    lineup = referee.next_lineup(lanes, edit rng)
    heat = race(tab, lineup.join(" "))
    expect heat.sorted() == lineup.sorted()
    referee.note(heat)
    referee.check_board(tab)
    if rng.below(4) == 0 { referee.check_diagram(tab) }
  }

  referee.check_diagram(tab)
  call_out(tab, referee.best_guess().join(" "))
  expect tab.count(css(".won")) == 1 and tab.count(css(".ranking")) == 0
  referee.check_board(tab)
}

// One unplaced contender, someone that it's in no known order with, and then others.
fn Referee.next_lineup(self, lanes: Int, edit rng: random.Rng) -> List<Text> {
  unplaced = @unplaced()
  first = unplaced[0]
  strangers = (unplaced + @names).filter(
    name => name != first and not @faster(first).has(name) and not @slower(first).has(name)
  )
  var lineup: List<Text> = [first, strangers[0]]
  pool = if rng.below(4) == 0 { @names } else { unplaced }
  for name in rng.sample(pool, pool.size) {
    if lineup.size < lanes and not lineup.has(name) { lineup.push(name) }
  }

  lineup
}

test "the page keeps the spec's rules through each round for the podium" {
  set_time_limit(120s)
  referee_a_round(each("kelp_cup", "narrows", "needle"), [0, 1, 2], 1)
}

test "the page keeps the spec's rules through each round for the middle" {
  set_time_limit(120s)
  (round, middle) = each(("rock_pool", 4), ("half_tide", 7), ("deep_middle", 11))
  referee_a_round(round, [middle], 1)
}
