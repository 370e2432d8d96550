test "the two dozen names run from A to X" {
  expect Creature.all.map(creature => creature.title.first_bytes(1)).join("")
    == "ABCDEFGHIJKLMNOPQRSTUVWX"
}

test "nobody is drawn twice" (seed: Int) {
  expect Set.of(draw(seed, 24)).size == 24 and Set.of(draw(seed, 9)).size == 9
}

expect draw(1, 24) != draw(2, 24)
