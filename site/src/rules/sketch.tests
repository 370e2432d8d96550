import ./model { Entrant, all_orders, small_evidence, without_repeats }

test "a sketch follows the evidence" (
  heats: List<List<Entrant>>,
  entrants: List<Entrant>,
  goal: Goal,
) {
  evidence = small_evidence(heats)
  lineup = without_repeats(entrants)
  sketch = Sketch(evidence, goal)
  allowed = all_orders(lineup.size)
    .map(order => order.map(lane => lineup[lane]))
    .filter(heat => evidence.allows(heat))
  expect sketch.finishes(lineup).sorted() == allowed.sorted()
  for heat in allowed {
    expect sketch.after(heat) == Sketch(evidence.after(heat) else panic("it's allowed"), goal)
  }
}
