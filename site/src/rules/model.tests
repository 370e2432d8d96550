// A slow, plain model for the tests. It tries every ranking of a small field.
import ./evidence { Evidence }

pub const small_field = 5

pub type Entrant = Int where 0 <= it < small_field

// Every order of the numbers below `size`.
pub fn all_orders(size: Int) -> List<List<Int>> {
  if size == 0 { return [[]] }
  var orders = List<List<Int>>()
  for shorter in all_orders(size - 1) {
    for at in 0..size {
      var order = copy shorter
      order.insert(at, size - 1)
      orders.push(order)
    }
  }

  orders
}

pub fn agrees(order: [Int], heat: [Int]) -> Bool {
  order.filter(swimmer => heat.has(swimmer)) == heat
}

pub fn orders_that_fit(evidence: Evidence) -> List<List<Int>> {
  all_orders(evidence.size).filter(order => evidence.heats.all(heat => agrees(order, heat)))
}

pub fn evidence_of(size: Size, heats: [List<Int>]) -> Evidence {
  var evidence = Evidence(size)
  for heat in heats {
    evidence = evidence.after(heat) else panic("the heats disagree")
  }

  evidence
}

// Makes evidence from generated heats, skipping any that go against the earlier ones.
pub fn small_evidence(heats: [List<Entrant>]) -> Evidence {
  var evidence = Evidence(small_field)
  for entrants in heats {
    if evidence.after(without_repeats(entrants)) is some(next) { evidence = next }
  }

  evidence
}

pub fn without_repeats(entrants: [Entrant]) -> List<Int> {
  var heat = List<Int>()
  for entrant in entrants {
    if not heat.has(entrant) { heat.push(entrant) }
  }

  heat
}
