import ../debrief
import ../progress
import ../rules/mark { Mark, mark_of }

// Marks the heat after this step, if it moved the pace.
pub view HeatMark(step: Int) {
  // The mark may take a word from the coach, so it follows this and not every pace that comes in.
  live rise = debrief.rise_after(step)

  // The win is certain, but the claim in app.stet about when the coach speaks needs this call.
  live mark: Mark? = if @rise is some(rise) and progress.is_won() {
    mark_of(progress.game, step, rise)
  } else {
    none
  }

  shown = @mark else return

  match shown {
    :cost(amount) => <span class="heat-mark cost">"cost {amount}"</span>
    :saved(amount) => <span class="heat-mark saved">"saved {amount}"</span>
    :luck(amount) => <span class="heat-mark luck">"luck {signed(amount)}"</span>
  }
}

fn signed(amount: Int) -> Text {
  if amount < 0 { "−{-amount}" } else { "+{amount}" }
}
