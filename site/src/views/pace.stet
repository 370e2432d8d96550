// The whole round's pace against par, and what the pace means.
import ../debrief
import ../progress
import ../regatta

live par = regatta.round.par
live known: List<Int> = debrief.paces.filter_map(pace => pace)

// The scale always takes in par, and a little over it.
live lowest = (@known + [@par]).min() else panic("par is there")
live highest = (@known + [@par + 2]).max() else panic("par is there")

pub view PaceChart(step: Int) {
  live is_complete = @known.size == debrief.paces.size
  live false_calls = progress.game.false_calls

  <figure class="pace-chart" aria-busy={not @is_complete}>
    <div class="plot">
      <svg
        viewBox="0 0 100 100"
        preserveAspectRatio="none"
        role="img"
        aria-label="The pace at each step, against a par of {@par}"
      >
        <path class="par" d="M0 {down(@par)}H100"/>
        <path class="now" d="M{along(step)} 0V100"/>
        <path class="line" d={line_through(debrief.paces)}/>
        if debrief.paces[step] is some(pace) {
          <path class="dot" d="M{along(step)} {down(pace)}h0"/>
        }
      </svg>
      <span class="tick" style.top="{down(@par)}%">"Par {@par}"</span>
      if down(@par) > 30.0 { <span class="tick" style.top="0%">"{@highest}"</span> }
      if down(@par) < 70.0 { <span class="tick" style.top="100%">"{@lowest}"</span> }
    </div>
    <figcaption>
      "Pace is the heats run, plus those that the coach would still need. It's the coach's, and not the best possible. "
      <span id="debrief-calls">
        if @false_calls == 0 {
          "You made no false calls."
        } else {
          "You made {@false_calls.with_noun("false call", "false calls")}, which the pace leaves out."
        }
      </span>
    </figcaption>
  </figure>
}

// The line has a gap wherever a pace isn't known yet.
fn line_through(paces: [Int?]) -> Text {
  var path = ""
  for step, found in paces {
    pace = found else continue
    is_joined = step > 0 and paces[step - 1] is not none
    path.add("{if is_joined { "L" } else { "M" }}{along(step)} {down(pace)}")
  }

  path
}

// It takes a heat to win, so a debrief has at least two steps.
fn along(step: Int) -> F64 { F64(step) * 100.0 / F64(debrief.heats.size) }

fn down(pace: Int) -> F64 { F64(@highest - pace) * 100.0 / F64(@highest - @lowest) }
