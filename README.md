# Heats in the Kelp

This is a browser puzzle. Two dozen mermaids, seahorses and eels want medals, but the kelp course holds only a few at once, and nobody has a clock. You pick the swimmers for each heat, and see just their finishing order. A diagram grows to show who must be faster than whom. You win by naming the three fastest, or in later rounds the middle swimmer, once the results prove it.

- **The Current** is your opponent. There's no secret ranking, so it makes up each result to be unhelpful, but it never contradicts itself.
- **The coach** picks a good heat for you whenever you ask.
- **Par** is the number of heats that the coach needs for a round. It isn't always the fewest possible, so you may beat it.
- **A false call** is an answer that you announce before it's proved. Your score is your heats plus your false calls.
- **Pearls** are the prize. Scoring par or better without the coach earns three, coming within two of par earns two, and any other win earns one.

## Win your first round

The page is written in Stet, and needs Node 22.15 or later to build. Run this in the project's folder, and open http://127.0.0.1:8080.

    stet run --watch

The first round is The Kelp Cup, which has five lanes and a par of 7. To run a heat, click its swimmers or type their initials, press **Swim!**, and wait for the finish. The names in the results differ from one attempt to the next, but these steps always work.

1. Run five heats, of the swimmers whose initials are A to E, F to J, K to O, P to T and U to X.
2. Race the five winners, who come first in the lines under "Results". "Still in it" now says 6, and the diagram has grayed out everyone else. Point at a swimmer, or tap one, to see where it could still finish.
3. Race the five who are still in it and didn't win that sixth heat.
4. Press **Name the podium**. Pick the sixth heat's winner, and then the first two of the seventh heat, in order.
5. Press **Announce!** The page says "Proved in 7 heats. That's par.", and you get three pearls.

After a win, **Debrief** steps through your heats beside the coach's, to show where you fell behind. From any step you can begin a *practice*, in which nothing is at stake.

## What's proved, and what's only tested

A ranking *fits* if it has the whole field with no ties, and agrees with every heat. An answer is *proved* if its swimmers have those very places in every ranking that fits. Stet proves SPEC.md's three rules for any heats, even in a debrief or a practice.

1. One strict ranking always fits every heat run so far (`Evidence.ranking`).
2. A swimmer is ruled off the podium just when at least three others are provably faster (`is_ruled_out`).
3. A premature announcement is answered with a complete ranking that fits the evidence and contradicts it. A proved one is never refused (`refute`).

The worth of a win in pearls is proved too (`Game.pearls`), and an unfinished round earns none. So is each finer rule below that begins with **Proved**. The rest are only tested, and so are these:

- No proof says what the page draws, what its controls do, or what the browser's storage keeps. Page tests read it back, and referee.tests plays every round against a model that shares no code with the rules.
- The coach always finishes and makes par, and its heats find out something new, even after a practice's arranged ones.
- The diagram's lines lead from each swimmer to just those who are provably slower, and no two swimmers overlap.

The proved rules have tests too, which compare the evidence with every ranking of five, and the Current with every possible result on each round's field.

    stet prove          # proves the claims
    stet test           # runs the tests, some of them in Chromium
    stet test --scripts # also checks high-contrast themes, which needs Python 3
    stet release        # writes the site to site/dist

## The finer rules

### Rounds and moves

- Three rounds ask for the podium of 24, with 5, 4 and 3 lanes. Three ask for the middle, which takes an odd field, of 9, 15 or 23. Any round can be opened at any time.
- **Proved:** Until a round is won, any two or more different swimmers who fit in the lanes can race, and any answer with a different swimmer for each place can be announced, but nothing else (`Game.can_race`, `Game.can_announce`).
- **Proved:** A proved answer always wins, and nothing else does, so even the right three must be in their proved order. Any other announcement adds exactly one false call, and no other move adds one or takes one away. No move undoes a heat, or changes a round that's won (`Game`, `Game.play`).
- **Proved:** Only asking the coach marks an attempt as coached, and no move undoes that (`Game.play`). The coach only speaks if the open attempt is won or marked, or the player has just said yes in a dialog and the mark has been added (app.stet).
- **Proved:** A real attempt is only started over after a yes in a dialog, whether or not it's won. That yes, like the coach's, counts only for the attempt as it stood when the question was asked (app.stet).
- Start over and Play again wash away a round's heats and its debrief. Declining a question, or pressing Escape, changes nothing.

### The evidence, the Current and the coach

- **Proved:** One swimmer counts as provably faster than another just when that's so in every ranking that fits (`knows_just_what_is_provable`).
- **Proved:** A swimmer could finish in every place from its best to its worst, and in no other (`span_of`, `span_has_no_gaps`).
- **Proved:** A swimmer is ruled out of the middle just when more than half of the field is provably faster, or more than half provably slower (`is_ruled_out`).
- **Proved:** Those still in it are just those whom some ranking that fits gives a wanted place, each counted once (`contenders`).
- **Proved:** The Current always finds a result, which has just the swimmers who were entered and goes against no earlier heat. Of all such results, it leaves the swimmers furthest from being ruled out, and among equals it puts the fewest pairs in order. It only settles a round if every result that fits would (`decide`).
- **Proved:** The page saves no heat but one that the Current returned, and no announcement that it hasn't judged. A practice gets only such moves, and arranged heats in just the order of the picks (app.stet).
- **Proved:** The coach says that you have enough just when there's a proved answer. Otherwise it picks a heat that can be run (`is_settled`, `suggest`).

### The debrief

- A saved win from any release has a debrief, with a step for each number of heats run. It opens at step 0.
- Its buttons and the left and right arrow keys move a step at a time, and stop at either end. While a round's tab has the focus, those keys change the round. Choosing a heat in the results goes to the step just before it. Closing the debrief, by its button or Escape, shows the win again.
- **Proved:** A step's game has just the heats up to that step, with no false calls, coaching or win (`Game.rewound`).
- The diagram, what it says of a swimmer and "Still in it" show that game. The page names and rings the heat that was run next. It does the same for the coach's pick, or says that the answer was already proved.
- **Proved:** A step's *pace* is the heats run so far, plus exactly those that the coach would need from there against the Current. So it equals the heats run just when there's a proved answer (`pace_of`).
- A chart draws the paces against par. They're the coach's, and not the best possible. False calls are counted apart, and neither they nor a practice move a pace.
- A background worker finds the paces, the open step's first, and each is blank until it's known. For 300 heats in The Deep Middle, a desktop took a tenth of a second for the first, and 15 seconds for all.
- **Proved:** Given how far a heat moved the pace, it's marked with that cost or saving, and has no mark if the pace stayed. The mark is "luck +1", "luck −1" or the like just when the heat and the coach's are the same size, and nobody in either had raced (`mark_of`).
- The coach and the Current break ties by numbers that the player can't see, so luck can play a part in any cost or saving too. The debrief says so.
- **Proved:** The page starts no change to the save during a debrief or a practice (app.stet). That holds because each move and each yes is checked on every call.
- A reload, a change of round, or another tab's changing this round ends a debrief or a practice.

### Practice

- **Try from here** begins a practice from that step's game, with the same creatures. It has the usual rules, controls and Current, and is labelled throughout. Leaving it returns to that step.
- The coach answers without a question and marks nothing. Start over and Play again don't ask either, and go back to where the practice began.
- **Swim in this order** runs an *arranged* heat, whose swimmers finish in the order that the player or the coach picked them. It counts like any other heat, and may settle a round sooner than the Current would. **Swim!** and Enter still ask the Current, and a real attempt has no such button.
- **Proved:** An arranged heat is added in exactly the order given, with a mark and no false call. No later move changes its order or mark, and no other heat is marked (`PracticeGame`).
- **Proved:** An order for a heat that can be run is refused just when no ranking fits both it and the earlier heats. A refusal changes nothing in the game (`PracticeGame.arrange`).
- The results show those marks. After a refusal the picks stay, and the page names two of them who are the wrong way round.
- A win gives its score, with the heats that it began with and its own false calls, against par and against the real score. If any heat was arranged, it says how many, and compares nothing. No practice earns pearls, or has a debrief.

### Saving, and other tabs

- Each round's moves and best pearls are saved in the browser, and outlast a reload or its being killed. Saved moves are replayed in order through the rules, and one that breaks them is ignored. An edited save that keeps the rules is believed.
- **Proved:** A round's best is from 0 to 3 pearls, and any other whole number that's saved is ignored. A move raises the best to what the attempt earns, and never lowers it. Starting over keeps it, and neither changes another round (`Logbook`).
- **Proved:** A move is saved, or a round started over, just when the saved attempt is the one that the page says it was meant for. Otherwise the save is unchanged (`Logbook`).
- Tabs share one save. If another tab changes the open round, whatever is under way here is dropped, including an open question. A move or a yes that comes before the news is refused at no cost. Play in another round disturbs nothing.
- Earlier releases saved in another place. That save is carried on from and left as it is, so going back to such a release hides what has been played since.

### A damaged save

- **Proved:** A save that can be read in full is taken just as it's written, and every other text counts as damaged (`read_save`, `is_damaged`). The page never writes to storage without first calling its check for damage (app.stet).
- Damage costs only the damaged part, in any release's save, and the next save drops it. A damaged attempt starts afresh, damaged pearls count as none, and a damaged last round opens The Kelp Cup.
- If the save isn't JSON or has no sound part, the page opens an earlier release's, or else starts afresh. A page that's already open keeps what it has.
- Any damage brings a notice, even if it comes while the page is open. It stays until it's dismissed, and doesn't stop play. Once a move has been saved, a reload doesn't bring it back. A first visit, a sound save, a missing part, and a move or a count that's only ignored bring no notice.

### What stays in sight

- Loading the page or changing the round slides the open round's tab wholly into sight. A change also scrolls the page up to the row of tabs. Nothing else moves the row but the player.
- A damaged save's notice, a debrief's controls, and a practice's label and buttons stay in sight in every layout.
- A swimmer who gets the focus by keyboard is scrolled wholly into sight, with its name, in any window from 320 by 256 up, and is followed if the diagram changes. To make room, a phone's caption and then a debrief's or practice's controls stop sticking to the window's edge, until the focus moves on.
- With forced colors, as in a high-contrast theme, earned pearls are filled and the rest are outlines. The diagram's lines and rings take the theme's colors, a debrief's rings are solid and dashed as in their key, and the scenery goes.

## Limits

- Stet's pages are experimental, and this one has only been tried in Chromium, at a few sizes of window for each layout. Forced colors, dark and light, and a killed browser are only imitated.
- Play in a tab that's still on the first release can be lost.
- A reload can open the round that another tab last looked at.
- If two tabs save within a few milliseconds, one move may be lost, and both tabs then show the other.
- A save that lacks a part is still "read in full". So a misspelled name in it, or a null in place of the pearls, the attempts or a round's moves, loses that part with no notice.
- If the worker's request stalls, the paces stay blank. If it fails outright, the page works them out itself, more slowly, and that was only tried by hand.
- In a short window, a practice's lanes can scroll out of sight while its buttons stay.
- Narrowing the window can leave the open round's tab out of sight.

### Where the proofs stop

- The Current looks one heat ahead, and isn't proved to make a whole round as long as it could be. Its claims cover fields of up to 32, as every round's is proved to be, and assume enough stack for one call per lane.
- The claims in app.stet cover every handler, but rest on Stet's experimental model of a page, and mostly say which calls came first. It's only tested that those calls are about the open round and its evidence, that a yes was to the right question, that the picks keep their order on the way to an arranged heat, and that the check for damage reads the right save.
- The pace's claims are about calls that return. It's only tested that each pace is shown at its own step, that a heat's mark comes from the paces on either side of it, and that a practice gives the coach's heat to the Current unchanged.
- Only `open`, `record` and `start_over` in progress.stet can change the save. It's only tested that they don't replace all of it.
- A `require` is checked at run time. A call that breaks one panics, and the page reports it.

## The code

| In site/src | What's there |
|-|-|
| app | The page, and the claims about every handler |
| rules/ | The game's rules, with no vars or views, and their lemmas in proofs/ |
| logbook, save, damage, progress | The saved data, its place in the browser, the notice of damage, and the open round's real attempt |
| showing | Whether the real attempt, a debrief or a practice is on the stage |
| regatta, announcing, coaching, question, debrief, controls, keys | What's under way on the stage, and what changes it |
| cast, wording, diagram/ | The creatures, the sentences, and where the diagram's swimmers and lines go |
| views/ | The markup, each file with its styles, and the scrolling that keeps the focus in sight |

AGENTS.md says where the tests and their helpers are.

The page uses Stet's look, dialogs, tabs and shortcuts, and a toast for a damaged save. It leaves out extra/zoomable, since the diagram fits itself to the window, and dragging it would fight with a phone's scrolling. Tooltips and other toasts would cover the diagram, so lines of text do their jobs. The results have nothing for extra/data_table to sort or filter. Stet has no part for charts, so the pace's is plain SVG.
