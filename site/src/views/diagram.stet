// The diagram, which is also where swimmers are picked. Its lines are SVG, and its swimmers are
// buttons that lie over them.
import ../announcing
import ../controls
import ../debrief
import ../diagram/curve { curve }
import ../diagram/layout { Layout, lay_out }
import ../regatta
import ../rules/goal { is_ruled_out }
import ../rules/ranking { Swimmer, everyone }
import ../wording
import ./portrait { Portrait }
import ./sight
import ./spotlight

live evidence = regatta.game.evidence
live is_middle = regatta.round.goal == :middle
live roster = everyone(regatta.cast.size).sorted_by(swimmer => Int(regatta.cast[swimmer]))
live layout = lay_out(@evidence, @roster)

pub view Diagram() {
  task follow_layout {
    restart on @layout

    sight.follow_focus()
  }

  <section class="diagram panel" aria-label="Who must be faster than whom">
    <Legend/>
    <div class="scroller">
      <div class="water" style.--columns={@layout.columns} style.--rows={@layout.rows}>
        if @layout.bench_top is some(top) and top > 0.0 {
          <div class="bench" style.--across="{percent_across(@layout, top)}%"></div>
        }
        <Links key={@evidence.heats.size}/>
        for swimmer in @roster key regatta.cast[swimmer] {
          <Token swimmer={swimmer}/>
        }
      </div>
    </div>
    <Caption/>
  </section>
}

view Caption() {
  <p id="dossier" class.loose={sight.is_caption_loose}>
    if spotlight.swimmer is some(swimmer) {
      {wording.dossier(regatta.game, swimmer, regatta.names)}
    } else if @evidence.heats.is_empty() {
      "These are the swimmers. As they race, they'll line up to show who must be faster than whom."
    } else {
      <span class="for-mouse">"Point at"</span>
      <span class="for-touch">"Tap"</span>
      " a swimmer to see who must be faster, and who must be slower."
    }
  </p>
}

view Legend() {
  live limit = if @is_middle { regatta.round.size / 2 + 1 } else { 3 }

  <div class="legend">
    <span class="fast-end">"Faster"</span>
    <span class="key">
      <span class="count faster">"{@limit}"</span>
      if @is_middle {
        " provably faster, or "
        <span class="count slower">"{@limit}"</span>
        " provably slower, rules a swimmer out"
      } else {
        " provably faster rules a swimmer out"
      }
    </span>
    <span class="slow-end">"Slower"</span>
  </div>
}

view Links() {
  <svg class="links" viewBox="0 0 100 100" preserveAspectRatio="none" aria-hidden="true">
    <g>
      for link in @layout.links key (link.faster, link.slower) {
        <path
          d={curve(
            link.route.map(spot => (spot.along * 100.0, percent_across(@layout, spot.across)))
          )}
          class.ahead={spotlight.swimmer == link.slower or spotlight.is_faster(link.slower)}
          class.behind={spotlight.swimmer == link.faster or spotlight.is_slower(link.faster)}
          data-link="{regatta.names[link.faster]} > {regatta.names[link.slower]}"
        />
      }
    </g>
  </svg>
}

view Token(swimmer: Swimmer) {
  live creature = regatta.cast[swimmer]
  live spot = @layout.spots[swimmer]
  live faster = @evidence.count_faster(swimmer)
  live slower = @evidence.count_slower(swimmer)
  live is_out = is_ruled_out(@evidence, regatta.round.goal, swimmer)

  // A swimmer who is out keeps only the count that ruled it out.
  live is_too_fast = @is_middle and @is_out and @slower > @faster
  live shows_slower = @is_too_fast or (@is_middle and not @is_out and @slower > 0)

  <button
    class="token plain"
    class.out={@is_out}
    class.named={announcing.named.has(swimmer) or regatta.game.winners.has(swimmer)}
    class.ran={debrief.next_heat.has(swimmer)}
    class.advised={debrief.coach_heat.has(swimmer)}
    class.ahead={spotlight.is_faster(swimmer)}
    class.behind={spotlight.is_slower(swimmer)}
    data-name={@creature.title}
    aria-label={@creature.title}
    aria-description={wording.dossier(regatta.game, swimmer, regatta.names)}
    aria-pressed={controls.chosen.has(swimmer)}
    style.--along="{@spot.along * 100.0}%"
    style.--across="{percent_across(@layout, @spot.across)}%"
    on.click={
      // A finger has already left by now, and a tap doesn't always move the focus.
      spotlight.shine_on(@creature)
      controls.choose(swimmer)
    }
    on.pointerenter={spotlight.shine_on(@creature)}
    on.pointerleave={spotlight.leave(@creature)}
    on.focus={spotlight.shine_on(@creature)}
    on.blur={spotlight.leave(@creature)}
  >
    <span class="disc"><Portrait creature={@creature}/></span>
    <span class="name">{@creature.title}</span>
    if @faster > 0 and not @is_too_fast { <span class="count faster">"{@faster}"</span> }
    if @shows_slower { <span class="count slower">"{@slower}"</span> }
  </button>
}

fn percent_across(layout: Layout, across: F64) -> F64 { across / layout.rows * 100.0 }
