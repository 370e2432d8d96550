import random
import ../rules/model { evidence_of }

// Any heats of two to five, with results that follow one shuffled order.
fn random_evidence(seed: Int) -> Evidence {
  var rng = random.new(seed), heats = List<List<Int>>()
  pace = rng.sample(everyone(24), 24)
  for _ in 0..rng.below(25) {
    heats.push(rng.sample(everyone(24), rng.between(2, 5)).sorted_by(swimmer => pace[swimmer]))
  }

  evidence_of(24, heats)
}

fn leads_to(links: [Link], from: Swimmer, to: Swimmer) -> Bool {
  links.any(link => link.faster == from and (link.slower == to or leads_to(links, link.slower, to)))
}

test "one heat is a straight line, above those who are still waiting" {
  layout = lay_out(evidence_of(5, [[2, 0, 4]]), [3, 2, 1, 0, 4])
  expect layout.spots.map(spot => (spot.along, spot.across))
    == [(0.3, 0.5), (0.75, 1.8), (0.1, 0.5), (0.25, 1.8), (0.5, 0.5)]
  expect layout.links.map(link => (link.faster, link.slower)) == [(2, 0), (0, 4)]
}

test "a link that a longer chain explains is left out" {
  layout = lay_out(evidence_of(3, [[0, 2], [0, 1], [1, 2]]), everyone(3))
  expect layout.links.map(link => (link.faster, link.slower)).sorted() == [(0, 1), (1, 2)]
}

test "the links lead from each swimmer to just those who are provably slower" (seed: u16) {
  evidence = random_evidence(seed)
  layout = lay_out(evidence, everyone(24))
  for a in 0..24 {
    for b in 0..24 { expect leads_to(layout.links, a, b) == evidence.beats(a, b) }
  }

  for link in layout.links {
    expect link.route.first() == layout.spots[link.faster]
      and link.route.last() == layout.spots[link.slower]
    for step in 1..link.route.size { expect link.route[step - 1].along < link.route[step].along }
  }
}

test "no swimmer is off the diagram, or on top of another or of a link's bend" (seed: u16) {
  layout = lay_out(random_evidence(seed), everyone(24))
  bends = layout.links.flat_map(link => link.route[1..link.route.size - 1])
  for a, spot in layout.spots {
    expect 0.0 < spot.along < 1.0 and 0.499 < spot.across < layout.rows - 0.499
    for other in layout.spots[..a] { expect are_apart(layout, spot, other, 0.999) }
    for bend in bends { expect are_apart(layout, spot, bend, 0.6) }
  }
}

fn are_apart(layout: Layout, a: Spot, b: Spot, rows: F64) -> Bool {
  (a.along - b.along).abs() * F64(layout.columns) > 0.999 or (a.across - b.across).abs() > rows
}
