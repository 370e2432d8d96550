# Heats in the Kelp

Two dozen mermaids, seahorses and eels want medals, but the kelp course holds only a few at once, and nobody has a clock. You pick each heat and see just its finishing order. There's no secret ranking: the Current makes up each result to be unhelpful, and never contradicts itself.

Click swimmers, or type their initials, and press **Swim!** The diagram grows to show who must be faster than whom, and pointing at a swimmer, or tapping one, says where it could still finish. When you can prove the answer, press **Name the podium**. Announce too soon, and you're shown a whole ranking that fits every heat and says that you're wrong. After a win, a **Debrief** shows where you fell behind the coach, and lets you practice from there, where you can also try what a heat would have told you if it had ended another way.

It's written in Stet, whose pages are experimental, and it has only been tried in Chromium. It needs Node 22.15 or later to build.

    stet run --watch    # serves it at http://127.0.0.1:8080
    stet prove          # proves the claims
    stet test           # runs the tests, some of them in Chromium
    stet test --scripts # also checks forced colors, which needs Python 3
    stet release        # writes the site to site/dist

## How it plays

- Three rounds ask for the podium of 24, in order, with 5, 4 and 3 lanes. Three more ask for the middle swimmer. Two dozen have no single middle, so those have fields of 9, 15 and 23. Any round can be opened at any time.
- When the page loads, and whenever the open round changes, its tab is brought wholly into sight along the row. A change of round also scrolls the page up to the row. Nothing else moves the row but the player.
- The podium must be named in order, so naming the proved three before their order is proved is a false call.
- A heat takes from two swimmers up to the number of lanes. It can't be undone, though a round can be started over.
- Start over and Play again ask first, whether or not the round is won. They wash away its heats and any debrief, and leave its best pearls. Declining, or Escape, changes nothing.
- A false call costs as much as a heat. Making par without the coach earns three pearls, coming within two of it earns two, and any other win earns one.
- Par is the number of heats that the coach needs. It isn't always the fewest possible, and beating it is a fair thing to aim for.
- The Current looks one heat ahead. It tries every order that fits, and takes the one that leaves the swimmers furthest from being ruled out. Among equals, it takes the one that puts the fewest pairs in order.
- A swimmer who gets the focus by keyboard is scrolled wholly into sight, with its name, in any window from 320 by 256 up, and is followed if the diagram changes. If there's no room for it, a phone's caption stops sticking to the window's edge, and then so do the controls of a debrief or a practice, until the focus moves on.
- With forced colors, as in a high-contrast theme, earned pearls are filled and the rest are outlines. The diagram's lines and rings take the theme's colors, a debrief's rings are solid and dashed as in their key, and the scenery goes.
- Each round's moves and best pearls are saved in the browser, and outlast its being killed. Saved moves are replayed through the rules, and one that breaks them is ignored. So is a saved whole number of pearls that no win could earn. An edited save that keeps the rules is believed, since it cheats only its own player.
- Tabs share one save. If another tab changes the open round, whatever is under way here is dropped, including an open question. A move or a yes that comes before the news is refused at no cost. Play in another round disturbs nothing.
- Earlier releases saved in another place. That save is carried on from and left as it is, so going back to such a release hides what has been played since.

### The debrief

- A round whose saved attempt is won offers a **Debrief**, whichever release it was won in. It has a step for each number of heats run, from 0 to all of them, and opens at step 0.
- Its buttons and the left and right arrow keys move a step at a time, and stop at either end. While a round's tab has the focus, those keys change the round, as they always do. Choosing a heat in the results goes to the step just before it. Closing it, by its button or Escape, shows the win again.
- The diagram, what it says of a swimmer and "Still in it" are as they were at that step. The page names the heat that was run next and the one that the coach would have picked, and rings both in the diagram. If the answer was already proved, it says that in place of the coach's heat.
- A step's *pace* is the heats run so far, plus those that the coach would need from there against the Current. It's the coach's, and not the best possible. A heat that raised it is marked with what it cost, and one that lowered it with what it saved. False calls are counted apart, and don't move it.
- Swimmers who haven't raced are all alike. So if a heat and the coach's are the same size, and nobody in either has raced, that heat never costs or saves. If the pace moved, it's marked as luck, as in "luck +1" or "luck −1".
- That's the only luck that's told apart. The coach and the Current break ties by numbers that the player can't see, so luck can play a part in any cost or saving too, and the debrief says so.
- Paces are worked out in the background, the open step's first. One that isn't known yet is left blank, and never guessed. After 300 heats in The Deep Middle, that one took a tenth of a second on a desktop, and all of them 15 seconds.

### Practice

- **Try from here** begins a practice, with the same creatures, the heats up to that step and no false calls. It has the usual rules, controls and Current, and is labelled throughout. Leaving it returns to that step.
- Nothing is at stake, so the coach answers without a question and marks nothing, and neither Start over nor Play again asks first. Both go back to where the practice began.
- **Swim in this order** runs an *arranged* heat, whose swimmers finish in the order of their lanes. That's the order that they were picked in, by the player or the coach. It counts like any other heat, and the results mark it. **Swim!** and Enter still ask the Current, and a real attempt has no such button.
- One strict ranking must always fit every heat, so an order that goes against the earlier heats, directly or by a chain, is refused at no cost. The picks stay, and the page names two of them who are the wrong way round.
- A win gives its score, with the heats that it began with, against par and against the real score. Each score counts its own false calls. If any heat was arranged, it says how many, and compares nothing. No win earns pearls, or has a debrief.
- Neither a debrief nor a practice is saved, or changes any real attempt or pearls. A reload, a change of round, or another tab's changing this round ends them. Play in another round doesn't.

### A damaged save

Damage costs only the part that's damaged, in this release's save or an earlier one's. The damaged parts are dropped at the next save.

| If this can't be read | Then |
|-|-|
| Any of a round's attempt | That round starts afresh, and keeps its best pearls. |
| A round's best pearls | They count as none, and the attempt is kept. |
| The last round open | The Kelp Cup opens. |
| The whole save, since it isn't JSON or has no sound part | The page opens an earlier release's save if there is one, and otherwise starts afresh. A page that's already open keeps what it has. |

In each case a notice says that some saved progress couldn't be read, even if the damage comes while the page is open. It stays until it's dismissed, and doesn't stop play. Once a move has been saved, a reload doesn't bring it back. A first visit, a sound save, a part that's simply missing, and a move or a count that's only ignored bring no notice.

## The rules that it keeps

### Proved

These hold for any heats. A ranking *fits* if it has the whole field with no ties, and agrees with every heat. An answer is *proved* if its swimmers have those very places in every ranking that fits.

| The evidence | Where |
|-|-|
| One strict ranking always fits every heat run so far. | `Evidence.ranking` |
| One swimmer counts as provably faster than another just when that's so in every ranking that fits. | `knows_just_what_is_provable` |
| A swimmer could finish in every place from its best to its worst, and in no other. | `span_of`, `span_has_no_gaps` |
| A swimmer is ruled off the podium just when at least three others are provably faster. | `is_ruled_out` |
| A swimmer is ruled out of the middle just when more than half of the field is provably faster, or more than half provably slower. | `is_ruled_out` |
| Those still in it are just those whom some ranking that fits gives a wanted place, each counted once. | `contenders` |
| A premature announcement is answered with a complete ranking that fits and contradicts it. A proved one is never refused. | `refute` |

| The Current and the coach | Where |
|-|-|
| The Current's result has just the swimmers who were entered, and goes against no earlier heat. The search never fails to find one. | `decide` |
| No other result that fits is less helpful, in the sense given under "How it plays". | `decide` |
| The Current's result only settles a round if every result that fits would settle it. An arranged one may settle it sooner. | `decide` |
| The coach says that you have enough just when there's a proved answer. Otherwise it picks a heat that can be run. | `is_settled`, `suggest` |

| The game | Where |
|-|-|
| Until a round is won, any two or more different swimmers who fit in the lanes can race, and any answer with a different swimmer for each place can be announced. Nothing else can. | `Game.can_race`, `Game.can_announce` |
| A proved answer always wins, nothing else does, and no move changes a round that's won. | `Game`, `Game.play` |
| A premature announcement adds exactly one false call, and no other move adds one or takes one away. | `Game.play` |
| Only asking the coach marks an attempt as coached, and no move undoes that. | `Game.play` |
| A win earns the pearls that are listed above, and an unfinished round earns none. | `Game.pearls` |
| A move is added to the save, or a round started over, just when the saved attempt is the one that the page says it was meant for. Otherwise the save is unchanged. | `Logbook` |
| A round's best is from 0 to 3 pearls, whatever is saved. A move raises it to what replaying the attempt earns, and never lowers it. Starting over keeps it. Neither changes another round. | `Logbook` |
| A save that can be read in full is taken just as it's written. Every other text counts as damaged. | `read_save`, `is_damaged` |

| The debrief and practice | Where |
|-|-|
| A game that's rewound to a step has just the heats up to that step, with no false calls, coaching or win. | `Game.rewound` |
| Following the coach against the Current gives a proved answer when the heats run reach the pace, and no sooner. It never takes more. | `pace_of` |
| The pace is never less than the heats run, and equals them just when there's a proved answer. | `pace_of` |
| Given how far a heat moved the pace, its mark has that amount, and there's none if the pace stayed. The mark is luck just when the heat and the coach's are the same size, and nobody in either had raced. | `mark_of` |
| An arranged heat is added in exactly the order given, and is marked. It adds no false call, and no later move changes its order or its mark. No other heat is marked. | `PracticeGame` |
| An order for a heat that can be run is refused just when no ranking fits both it and the earlier heats. A refusal changes nothing in the game. | `PracticeGame.arrange`, `clash` |

The rules above about the evidence, the Current and announcements also hold at each step of a debrief, and in a practice, whichever heats were arranged.

More claims, in app.stet, cover every handler. They rest on Stet's experimental model of a page.

- The page saves no heat but one that the Current returned. A practice is handed only those, and arranged heats that have just the order of the picks. Neither gets an announcement that hasn't been judged.
- The coach only speaks if the open attempt is won or marked as coached, or the player has just said yes in a dialog and the mark has been added.
- A real attempt is only started over after a yes in a dialog, whether or not it's won.
- A yes counts only for the attempt that it was asked about, as it stood then. That goes for starting over and for the coach.
- The page never writes to storage without first calling its check for damage.
- The page starts no change to the save while a debrief is open. That holds because saving a move or starting over checks for one on every call, and would panic.

### Where the proofs stop

- The Current's claims are about one heat. It isn't proved to make a whole round as long as it could be. They cover fields of up to 32, which every round is proved to have, and assume that its search, one call deep for each lane, has the stack that it needs.
- The page's claims say which calls came first. It's only tested that those calls are about the open round and its evidence, that the yes was to the right question, that a practice plays each move just as it was handed over, that the ranking which answers a false call is shown, and that the check for damage reads the right save and shows the notice.
- The pace's claims are about calls that return. It's only tested that the coach always finishes, that the page shows each pace at its own step, that a practice's controls give the coach's heat to the Current unchanged, and that the debrief stays open beneath a practice.
- Only `open`, `record` and `start_over` in progress.stet can write to storage. It's only tested that they don't replace the whole save.
- A save can lack a part and still be "read in full". So a misspelled name in it, or a null in place of the pearls, the attempts or a round's moves, loses that part with no notice.
- No claim says what a view draws, or what the browser's storage keeps. If two tabs save within a few milliseconds, one move may be lost, and both tabs then show the other.

### Checked at run time

Nothing stands in for a wrong result. A call that breaks a `require`, such as asking the Current about a swimmer who isn't in the field, panics, and the page reports it.

### Only tested

- The coach makes par in each round, and its heats find out something new, even after arranged ones.
- Replaying a save plays each of its moves in order, and a save survives a reload and reaches other tabs. A killed browser is only imitated, by wiping what a kill can take.
- Damage to one part of a save costs no other part, and the notice shows just when there's damage.
- What a tab keeps and drops when another one saves, such as an open question, whether or not it has heard.
- That a heat's mark comes from the paces on either side of it, and is shown.
- The pace's chart, a practice's score, and what ends a debrief or a practice. If the background worker can't be loaded, the page works out the paces itself, more slowly, and that was only tried by hand.
- Which button arranges a heat, that the picks keep the order they were made in, that the results show an arranged heat and its mark, what a refusal and a win say, and that arranged heats leave the pace alone.
- The diagram's lines lead from each swimmer to just those who are provably slower, and no two swimmers overlap.
- All that the page shows, what its controls do, and that the open round's tab, the notice, a debrief's controls, a practice's label and buttons, and the swimmer with the focus are in sight, at a few sizes of window for each layout. Page tests read back the results, badges, lines, rankings and sentences. In referee.tests, each round is played to its end, and what's shown is checked against a model that shares no code with the rules.
- What shows with forced colors. test/forced_colors.py compares pictures of the pearls, the rings, the lines and each state that a view marks, in Chromium's emulation of a dark and a light theme.

The proved rules have tests too. The evidence and the goals are compared with every ranking of a field of five, and the Current with every possible result on each round's own field and lanes.

## The code

| In site/src | What's there |
|-|-|
| rules/ | Rankings, evidence, goals, the Current, the coach, the pace, a heat's mark and arranged heats, with no vars or views |
| rules/proofs/ | Lemmas, and functions that only proofs use |
| diagram/ | Where the diagram's swimmers and lines go |
| progress, regatta, announcing, coaching, question, debrief, practice, controls, keys | The page's state, and what changes it |
| cast, logbook, wording | The creatures, the saved data and the sentences |
| views/ | The markup, each file with its styles, and the scrolling that keeps the focus in sight |

The page uses Stet's look, dialogs, tabs and shortcuts, and a toast for a damaged save. It leaves out extra/zoomable, since the diagram is made of buttons and fits itself to the window, and dragging it would fight with scrolling on a phone. It leaves out tooltips, and toasts for news of the game, since they would cover the diagram, and has a line of text for each of those jobs. The results are a plain numbered list, with nothing for extra/data_table to sort or filter. Stet has no part for charts, so the pace's is plain SVG.
