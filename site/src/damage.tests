// What the page does with a save that it can't read in full.
import random
import test_tabs { BrowserTab, TabStorageArea, css, open_tab, wait }
import ./planting { open_with, plant, reload_with, saved_text }
import ./player { Deed, open_round, race, results, win_with_the_coach }
import ./rules/round { Round }
import ./views/sight { tab_through }
import ./views/windows { is_in_sight }

with test_tabs

// Two rounds are won at par with the coach, The Narrows has two heats, and The Rock Pool is open.
fn play_three_rounds() -> BrowserTab {
  tab = open_tab("/")
  win_with_the_coach(tab)
  open_round(tab, "narrows")
  _ = race(tab, "Aria Bobbin")
  _ = race(tab, "Conga Delphi")
  open_round(tab, "rock_pool")
  win_with_the_coach(tab)
  tab
}

fn edit_and_reload(tab: BrowserTab, was: Str, now: Str) {
  expect saved_text(tab).contains(was)
  reload_with(tab, saved_text(tab).replace(was, now))
}

fn notices(tab: BrowserTab) -> Int {
  tab.count(css(".toast"), showing: "Some saved progress couldn't be read.")
}

fn open_title(tab: BrowserTab) -> Text { tab.texts(css(".brief h2")).join("") }

fn is_won(tab: BrowserTab) -> Bool { tab.count(css(".podium.won")) == 1 }

fn pearls_by_round(tab: BrowserTab) -> List<Int> {
  Round.all.map(round => tab.count(css("[data-round={round.name}] .earned")))
}

// This opens each round, which saves.
fn heats_by_round(tab: BrowserTab) -> List<Int> {
  Round.all.map(round => {
    open_round(tab, round.name)
    results(tab).size
  })
}

test "a first visit and a sound save have no notice" {
  expect notices(open_tab("/", browser: "new")) == 0
  tab = play_three_rounds()
  tab.reload()
  expect open_title(tab) == "The Rock Pool" and is_won(tab) and notices(tab) == 0
  expect pearls_by_round(tab) == [2, 0, 0, 2, 0, 0] and heats_by_round(tab) == [7, 2, 0, 4, 0, 0]
}

test "2.5 pearls cost only that round's pearls" {
  tab = play_three_rounds()
  edit_and_reload(tab, `"rock_pool":2`, `"rock_pool":2.5`)
  expect open_title(tab) == "The Rock Pool" and is_won(tab) and notices(tab) == 1
  expect pearls_by_round(tab) == [2, 0, 0, 0, 0, 0] and heats_by_round(tab) == [7, 2, 0, 4, 0, 0]
  open_round(tab, "kelp_cup")
  expect is_won(tab)
}

test "an unknown last round opens The Kelp Cup, and costs nothing else" {
  tab = play_three_rounds()
  edit_and_reload(tab, `"last_round":"rock_pool"`, `"last_round":"lagoon"`)
  expect open_title(tab) == "The Kelp Cup" and is_won(tab) and notices(tab) == 1
  expect pearls_by_round(tab) == [2, 0, 0, 2, 0, 0] and heats_by_round(tab) == [7, 2, 0, 4, 0, 0]
}

test "an unknown move costs only that round's attempt, and the notice doesn't outlast a move" {
  tab = play_three_rounds()
  edit_and_reload(tab, `]}]},"narrows"`, `]},{"dive":[1]}]},"narrows"`)
  expect notices(tab) == 1
  expect pearls_by_round(tab) == [2, 0, 0, 2, 0, 0] and heats_by_round(tab) == [0, 2, 0, 4, 0, 0]
  open_round(tab, "kelp_cup")
  order = race(tab, "Aria Bobbin")
  tab.reload()
  expect results(tab) == [order] and notices(tab) == 0
  expect pearls_by_round(tab) == [2, 0, 0, 2, 0, 0] and heats_by_round(tab) == [1, 2, 0, 4, 0, 0]
}

test "half a save gives a fresh start, with a notice that can be dismissed" {
  tab = play_three_rounds()
  whole = saved_text(tab)
  edit_and_reload(tab, whole, whole.first_bytes(whole.size / 2))
  expect open_title(tab) == "The Kelp Cup" and notices(tab) == 1
  tab.click("Dismiss")
  expect notices(tab) == 0
  expect pearls_by_round(tab) == [0, 0, 0, 0, 0, 0] and heats_by_round(tab) == [0, 0, 0, 0, 0, 0]
  expect notices(tab) == 0
}

// No part of a save, and no seed, move or swimmer, can be one of these.
const junk: List<Text> = [
  `2.5`,
  `"lagoon"`,
  `null`,
  `true`,
  `[1]`,
  `{"dive":[1]}`,
  `1e999`,
  `99999999999999999999`,
  `"\ud800"`,
  `{"seed":1,"seed":2}`,
  "[".repeat(500) + "]".repeat(500),
]

// What has become of one part of a save. The number chooses the junk, and where it goes.
type Fate = sound | missing | damaged(u8)

fn Fate.member(self, name: Str, sound: Str, places: [Str] = ["?"]) -> Text? {
  value: Text = match self {
    :sound => sound
    :missing => return none
    :damaged(pick) => places[pick / junk.size % places.size].replace("?", junk[pick % junk.size])
  }

  "\"{name}\":{value}"
}

fn object_of(members: [Text?]) -> Text { "\{{members.filter_map(member => member).join(",")}}" }

// Each round has its own number of heats, and neighbors have different pearls.
fn sound_heats(round: Round) -> Int { Int(round) + 1 }
fn sound_pearls(round: Round) -> Int { Int(round) % 3 + 1 }

fn save_with(last_round: Fate, attempts: [Fate], pearls: [Fate]) -> Text {
  saved_attempts = Round.all.map(round => {
    heats = List.filled_by(sound_heats(round), at => "\{\"heat\":[{at},{at + 1}]}").join(",")
    attempts[Int(round)].member(round.name, "\{\"seed\":1,\"moves\":[{heats}]}", places: [
      `?`,
      `{"seed":?,"moves":[{"heat":[0,1]}]}`,
      `{"seed":1,"moves":[{"heat":[0,1]},?]}`,
      `{"seed":1,"moves":[{"heat":[0,1]},{"announcement":[?]}]}`,
    ])
  })

  saved_pearls =
    Round.all.map(round => pearls[Int(round)].member(round.name, "{sound_pearls(round)}"))

  object_of([
    last_round.member("last_round", `"needle"`),
    "\"attempts\":{object_of(saved_attempts)}",
    "\"pearls\":{object_of(saved_pearls)}",
  ])
}

const all_sound = List.filled(6, Fate.sound)

fn expect_only_damage_is_lost(
  last_round: Fate,
  attempts: [Fate],
  pearls: [Fate],
  area: TabStorageArea,
) {
  tab = open_with(save_with(last_round, attempts, pearls), area: area)
  is_damaged = ([last_round] + attempts + pearls).any(fate => fate is :damaged(_))
  expect notices(tab) == if is_damaged { 1 } else { 0 }
  expect open_title(tab) == if last_round == :sound { "The Needle" } else { "The Kelp Cup" }

  // What was rescued has to last through the next save too.
  var heats =
    Round.all.map(round => if attempts[Int(round)] == :sound { sound_heats(round) } else { 0 })
  _ = race(tab, "Wisp Xeno")
  heats[if last_round == :sound { 2 } else { 0 }] += 1
  tab.reload()
  expect notices(tab) == 0 and heats_by_round(tab) == heats
  expect pearls_by_round(tab)
    == Round.all.map(round => if pearls[Int(round)] == :sound { sound_pearls(round) } else { 0 })
}

test "a mix of damage costs just the damaged parts, in this release's save or an earlier one's" {
  set_time_limit(120s)
  var rng = random.new(each(0..12))
  fates = List.filled_by(13, _ => match rng.below(4) {
    0 => Fate.missing
    1 => Fate.damaged(u8(rng.below(256)))
    else => Fate.sound
  })

  expect_only_damage_is_lost(fates[0], fates[1..7], fates[7..], each(:unsent, :local))
}

test "each part can be damaged or missing alone, and only damage is reported" {
  set_time_limit(120s)
  var fates = List.filled(13, Fate.sound)
  at = each(0..13)
  fates[at] = each(Fate.missing, Fate.damaged(u8(at * 5)))
  expect_only_damage_is_lost(fates[0], fates[1..7], fates[7..], :unsent)
}

test "junk in place of all the attempts, or all the pearls, leaves the others" {
  bad = each("2.5", `"lagoon"`, "[1]")
  tab = open_with("\{\"attempts\":{bad},\"pearls\":\{\"narrows\":2}}")
  expect notices(tab) == 1 and pearls_by_round(tab) == [0, 2, 0, 0, 0, 0]
  attempts = `{"kelp_cup":{"seed":1,"moves":[{"heat":[0,1]}]}}`
  other = open_with("\{\"attempts\":{attempts},\"pearls\":{bad}}")
  expect notices(other) == 1 and results(other).size == 1
}

test "a name that's given twice costs no other part" {
  name = each("last_round", "attempts", "pearls", "narrows")
  whole = save_with(:sound, all_sound, all_sound)
  tab = open_with(whole.replace("\"{name}\":", "\"{name}\":2.5,\"{name}\":"))
  expect notices(tab) == 1 and open_title(tab) == "The Needle"
  expect pearls_by_round(tab) == [1, 2, 3, 1, 2, 3] and heats_by_round(tab) == [1, 2, 3, 4, 5, 6]
}

test "a save that can't be read at all is reported, and an earlier release's stands in" {
  tab = open_with(save_with(:sound, all_sound, all_sound), area: :local)
  nothing_sound = `{"last_round":7,"attempts":7,"pearls":{"narrows":2.5}}`
  reload_with(tab, each("", "seaweed", "null", "[]", `{"pearls":{`, nothing_sound))
  expect notices(tab) == 1 and open_title(tab) == "The Needle"
  expect pearls_by_round(tab) == [1, 2, 3, 1, 2, 3] and heats_by_round(tab) == [1, 2, 3, 4, 5, 6]
}

test "what's only ignored brings no notice, and nor does an earlier save that isn't needed" {
  attempts = `{"kelp_cup":{"seed":1,"moves":[{"heat":[0,1]},{"heat":[1,0]},{"heat":[2,99]}]}}`
  pearls = `{"kelp_cup":99,"narrows":2,"lagoon":1}`
  tab = open_with("\{\"attempts\":{attempts},\"pearls\":{pearls},\"tide\":2.5}")
  reload_with(tab, "seaweed", area: :local)
  expect notices(tab) == 0 and results(tab).size == 1 and pearls_by_round(tab) == [0, 2, 0, 0, 0, 0]
}

test "damage that comes while the page is open is reported once, each time that it comes" {
  set_time_limit(120s)
  whole = save_with(:sound, all_sound, all_sound)
  tab = open_with(whole)
  is_partial = each(true, false)
  damaged: Text = if is_partial {
    whole.replace(`"kelp_cup":1`, `"kelp_cup":2.5`)
  } else {
    "seaweed"
  }

  (is_heard, deed) = (each(true, false), each(Deed.race, Deed.open_narrows, Deed.start_over))
  for _ in 0..2 {
    plant(tab, damaged, is_heard: is_heard)
    wait(1s)
    expect notices(tab) == if is_heard { 1 } else { 0 }
    deed.perform(tab)
    wait(3s)
    expect notices(tab) == 1 and pearls_by_round(tab)[1..] == [2, 3, 1, 2, 3]
    tab.click("Dismiss")
    open_round(tab, "half_tide")
    open_round(tab, "needle")
    _ = race(tab, "Udon Vela")
    expect notices(tab) == 0
  }
}

test "a notice that was dismissed stays away, even if the save can't be replaced" {
  tab = open_with("seaweed", area: each(:unsent, :local))
  tab.set_storage_full(true)
  tab.click(css(".toast button"))
  _ = race(tab, "Aria Bobbin")
  _ = race(tab, "Conga Delphi")
  expect results(tab).size == 2 and notices(tab) == 0
}

test "the notice is in sight at each of the page's layouts, and play goes on beside it" {
  set_time_limit(120s)
  window = each((320, 568), (390, 800), (800, 700), (1280, 800))
  tab = open_with("seaweed")
  tab.resize(window.0, window.1)
  tab.reload()
  wait(1m)
  notice = tab.bounding_box(css(".toast"))
  expect is_in_sight(tab, css(".toast"), window)
  expect not notice.overlaps(tab.bounding_box(css(".rounds")))

  // On a phone the caption's box sticks under the notice, and its two lines take the top 39 pixels.
  if window.0 < 640 {
    expect tab.bounding_box(css("#dossier")).y + 39.0 <= notice.y
  }

  expect race(tab, "Aria Xeno").size == 2
  tab_through(tab, window)
  tab.scroll_by(css(".token:focus"), 0.0, 2000.0)
  wait(1s)
  for part in [".results button", ".results li"] {
    expect not notice.overlaps(tab.bounding_box(css(part)))
  }

  expect tab.bounding_box(css(".toast")) == notice
  tab.click("Dismiss")
  expect notices(tab) == 0
}
