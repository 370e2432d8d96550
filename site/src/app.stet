import widgets/dialog
import widgets/tabs
import widgets/toasts
import ./announcing
import ./coaching
import ./damage
import ./keys
import ./logbook { Logbook }
import ./progress { Seen }
import ./question
import ./regatta
import ./rules/coach { suggest }
import ./rules/current { decide }
import ./rules/goal { refute }
import ./rules/practice_game { PracticeGame }
import ./save
import ./showing
import ./views/diagram { Diagram }
import ./views/masthead { Masthead }
import ./views/rebuttal { RebuttalDialog }
import ./views/scenery { Scenery }
import ./views/sidebar { Brief, Results }
import ./views/sight
import ./views/stage { Stage }

// The page saves no heat but the Current's, and no announcement that it hasn't judged.
claim before Logbook.record(_, round, attempt, move) {
  match move {
    :heat(heat) => any decide returned decided { decided == heat }
    :announcement(named) => any refute(_, _, judged) returned _ { judged == named }
    :coach_asked => was_agreed(Seen { round, attempt })
  }
}

// A practice's ordinary moves have the same Current and the same judge.
claim before PracticeGame.play(_, move) {
  match move {
    :heat(heat) => any decide returned decided { decided == heat }
    :announcement(named) => any refute(_, _, judged) returned _ { judged == named }
    :coach_asked => false
  }
}

// Its only other heats are arranged ones, which have just the order that was picked.
claim never uses PracticeGame.play except [showing.play]
claim never uses PracticeGame.arrange except [showing.arrange]
claim before showing.arrange(order) { order == regatta.picks }

// The coach only speaks once the attempt is marked as coached, or is won. This goes by the calls
// that came first in the same handler, task or view. So code that may reach `suggest`, as the pace
// and a heat's mark do, makes one of these calls even where its answer is certain.
claim before suggest(_, _) {
  progress.record(:coach_asked) returned true
    or coaching.was_asked returned true
    or progress.is_won returned true
}

// No attempt is washed away until the player has agreed, whether or not it's won.
claim before Logbook.start_over(_, round, attempt, _) { was_agreed(Seen { round, attempt }) }

// A yes counts only for the attempt that it was asked about, as it stood then.
spec fn was_agreed(seen: Seen) -> Bool {
  dialog.confirm returned true and any question.ask returned agreed { agreed == seen }
}

claim never uses dialog.confirm except [question.ask]

// There's no other way to save a move, or to wash one away.
claim never uses Logbook.record except [progress.record]
claim never uses Logbook.start_over except [progress.start_over]

// The first of these says that every write goes through `save.change`, so that a claim about that
// covers them all. The second says who may call it, since its caller could replace the whole save.
claim never uses Storage.set except [save.change]
claim never uses save.change except [progress.open, progress.record, progress.start_over]

// Nothing is saved during a debrief or a practice.
claim before save.change(_) { showing.mode is :real }

// The page never writes over a save without looking for damage in it.
claim before Storage.set(_, _, _) { damage.check called }

view Page() {
  <div class="page dark" on.keydown={keys.press(event)}>
    <Scenery/>
    <Masthead/>
    <main on.focusin={sight.follow_focus()} on.focusout={sight.follow_focus()}>
      <tabs.Panel id="rounds" class="board">
        <Brief/>
        <Stage/>
        <Diagram/>
        <Results/>
      </tabs.Panel>
    </main>
    <dialog.ConfirmDialog/>
    <toasts.ToastList/>
    if announcing.rebuttal is some(rebuttal) { <RebuttalDialog rebuttal={rebuttal}/> }
  </div>
}
