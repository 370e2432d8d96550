import ../debrief

// Marks the heat after this step, if it moved the pace.
pub view Cost(step: Int) {
  if debrief.cost_after(step) is some(cost) and cost != 0 {
    <span class="cost" class.saved={cost < 0}>
      if cost > 0 { "cost {cost}" } else { "saved {-cost}" }
    </span>
  }
}
