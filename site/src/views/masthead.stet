// The title, and a tab for each round.
import widgets/tabs
import ../controls
import ../regatta
import ../rules/round { Round }
import ../save
import ./help { Help }
import ./pearls { Pearls }

pub view Masthead() {
  var shows_help = false

  // In a narrow window the row of tabs slides, and only the open round's tab names that round.
  task show_open_tab {
    restart on regatta.round

    await next_draw()
    Window.scroll_into_view("round-{regatta.round.name}")
  }

  <header>
    <h1>"Heats in the Kelp"</h1>
    <tabs.Tabs
      id="rounds"
      class="rounds"
      aria-label="Rounds"
      items={Round.all}
      selected={regatta.round}
      on.select={controls.go_to(value)}
    >
      view label(round) {
        <span id="round-{round.name}" class="round" data-round={round.name}>
          {round.title}<Pearls count={save.logbook.best_pearls(round)}/>
        </span>
      }
    </tabs.Tabs>
    <button class="ghost" on.click={@shows_help = true}>"How to play"</button>
  </header>
  if @shows_help { <Help on.close={@shows_help = false}/> }
}
