// The top of the page, where heats are run.
import ../regatta

pub view Stage() {
  <section class="stage panel" aria-label="The course">
    <div class="bar">
      <button class="ghost" disabled={regatta.picks.is_empty()} on.click={regatta.clear_picks()}>
        "Clear"
      </button>
      <button class="primary" disabled={not regatta.can_race} on.click={regatta.swim()}>
        "Swim!"
      </button>
    </div>
  </section>
}
