# Heats in the Kelp

Two dozen mermaids, seahorses and eels want medals, but the kelp course holds only a few at once, and nobody has a clock. You pick each heat and see just its finishing order. There's no secret ranking: the Current makes up each result to be unhelpful, and never contradicts itself.

Click swimmers, or type their initials, and press **Swim!** The diagram grows to show who must be faster than whom, and pointing at a swimmer says where it could still finish. When you can prove the answer, press **Name the podium**. Announce too soon, and you're shown a whole ranking that fits every heat and says that you're wrong.

It's written in Stet, whose pages are experimental, and it has only been tried in Chromium. It needs Node 22.15 or later to build.

    stet run --watch    # serves it at http://127.0.0.1:8080
    stet prove          # proves the claims
    stet test           # runs the tests, some of them in Chromium
    stet release        # writes the site to site/dist

## Questions for the owner

The spec doesn't settle these. Each says what's built, and then the alternative.

1. **Should the Current look further ahead?** It looks one heat ahead, and uses no chance, so it can be led. The Deep Middle can be won in 8 heats against a par of 10, and Half Tide in 7 against 8. In that win of 8, another result for the seventh heat would have forced a ninth. A deeper search would be slower, and could change the pars.
2. **Must the podium be in order?** It must, so naming the proved three before their order is proved is a false call. The three could be taken in any order instead.
3. **May the middle rounds have 9, 15 and 23 swimmers?** Two dozen have no single middle. With all 24, they could ask for the 12th, or for the middle two.
4. **Should an edited save be believed?** One that's edited to have three pearls, or kinder results that agree with each other, is. Checking it would mean keeping each best win's moves and asking the Current again, and pearls that were earned before that would be lost.
5. **Should a save that can't be read be reported, or rescued in part?** One value of the wrong kind, such as 2.5 pearls or an unknown round, gives a fresh start in every round, with no message. The old text stays in the browser, but the page can't bring it back.

## How it plays

- Three rounds ask for the podium of 24, in order, with 5, 4 and 3 lanes. Three more ask for the middle swimmer. Two dozen have no single middle, so those have fields of 9, 15 and 23. Any round can be opened at any time.
- A heat takes from two swimmers up to the number of lanes. It can't be undone, though a round can be started over.
- A false call costs as much as a heat. Making par without the coach earns three pearls, coming within two of it earns two, and any other win earns one.
- Par is the number of heats that the coach needs. It isn't always the fewest possible.
- The Current looks one heat ahead. It tries every order that fits, and takes the one that leaves the swimmers furthest from being ruled out. Among equals, it takes the one that puts the fewest pairs in order.
- Each round's moves and best pearls are saved in the browser, and outlast its being killed. Saved moves are replayed through the rules, and one that breaks them is ignored. So is a saved whole number of pearls that no win could earn.
- Tabs share one save. If another tab changes the open round, whatever is under way here is dropped, and a move that's made before the news arrives is refused at no cost. Play in another round disturbs nothing.
- Earlier releases saved in another place. That save is carried on from and left as it is, so going back to such a release hides what has been played since.

## The rules that it keeps

### Proved

These hold for any heats. A ranking *fits* if it has the whole field with no ties, and agrees with every heat. An answer is *proved* if its swimmers have those very places in every ranking that fits.

| The evidence | Where |
|-|-|
| One strict ranking always fits every heat run so far. | `Evidence.ranking` |
| One swimmer counts as provably faster than another just when that's so in every ranking that fits. | `knows_just_what_is_provable` |
| A swimmer could finish in every place from its best to its worst, and in no other. | `span_of`, `span_has_no_gaps` |
| A swimmer is ruled off the podium just when at least three others are provably faster. | `is_ruled_out` |
| A swimmer is ruled out of the middle just when more than half of the field is provably faster, or more than half provably slower. | `is_ruled_out` |
| Those still in it are just those whom some ranking that fits gives a wanted place, each counted once. | `contenders` |
| A premature announcement is answered with a complete ranking that fits and contradicts it. A proved one is never refused. | `refute` |

| The Current and the coach | Where |
|-|-|
| A heat's result has just the swimmers who were entered, and goes against no earlier heat. The search never fails to find one. | `decide` |
| No other result that fits is less helpful, by the measure in rules/doubt.stet. | `decide` |
| A heat only settles a round if every result that fits would settle it. | `decide` |
| The coach says that you have enough just when there's a proved answer. Otherwise it picks a heat that can be run. | `is_settled`, `suggest` |

| The game | Where |
|-|-|
| Until a round is won, any two or more different swimmers who fit in the lanes can race, and any answer with a different swimmer for each place can be announced. Nothing else can. | `Game.can_race`, `Game.can_announce` |
| A proved answer always wins, nothing else does, and no move changes a round that's won. | `Game`, `Game.play` |
| A premature announcement adds exactly one false call, and no other move adds one or takes one away. | `Game.play` |
| Only asking the coach marks an attempt as coached, and no move undoes that. | `Game.play` |
| A win earns the pearls that are listed above, and an unfinished round earns none. | `Game.pearls` |
| A move is added to the save, or a round started over, just when the saved attempt is the one that it was meant for. Otherwise the save is unchanged. | `Logbook` |
| A round's best is from 0 to 3 pearls, whatever is saved. A move raises it to what replaying the attempt earns, and never lowers it. Starting over keeps it. Neither changes another round. | `Logbook` |

Three more claims, in app.stet, cover every handler. They rest on Stet's experimental model of a page.

- The page adds no heat to the logbook but one that the Current returned, and no announcement that hasn't been judged.
- The coach only speaks if the open attempt is marked as coached, or the logbook has just taken that mark, which needs a yes in a dialog.
- The logbook only starts a round over after a yes in a dialog, or after a game was found to be won.

### Where the proofs stop

- The Current's claims are about one heat. It isn't proved to make a whole round as long as it could be. They cover fields of up to 32, which every round is proved to have, and assume that its search, one call deep for each lane, has the stack that it needs.
- The page's claims say which calls came first. It's only tested that those calls are about the open round and its evidence, that the yes was to the right question, and that the ranking from `refute` is shown.
- Only `open`, `record` and `start_over` in progress.stet can write to storage. It's only tested that they don't replace the whole logbook.
- No claim says what a view draws, or what the browser's storage keeps. If two tabs save within a few milliseconds, one move may be lost, and both tabs then show the other.

### Checked at run time

Nothing stands in for a wrong result. A call that breaks a `require`, such as asking the Current about a swimmer who isn't in the field, panics, and the page reports it. A save that can't be read gives a fresh start, or an earlier release's save if there is one.

### Only tested

- The coach makes par in each round, and its heats find out something new.
- Replaying a save plays each of its moves in order, and a save survives a reload and reaches other tabs. A killed browser is only imitated, by wiping what a kill can take.
- What a tab keeps and drops when another one saves, whether or not it has heard.
- The diagram's lines lead from each swimmer to just those who are provably slower, and no two swimmers overlap.
- All that the page shows, what its controls do, and that the swimmer with the focus is in sight. Page tests read back the results, badges, lines, rankings and sentences. In referee.tests, each round is played to its end, and what's shown is checked against a model that shares no code with the rules.

The proved rules have tests too. The evidence and the goals are compared with every ranking of a field of five, and the Current with every possible result on each round's own field and lanes.

## The code

| In site/src | What's there |
|-|-|
| rules/ | Rankings, evidence, goals, the Current and the coach, with no vars or views |
| rules/proofs/ | Lemmas, and functions that only proofs use |
| diagram/ | Where the diagram's swimmers and lines go |
| progress, regatta, announcing, coaching, controls, keys | The page's state, and what changes it |
| cast, logbook, wording | The creatures, the saved data and the sentences |
| views/ | The markup, each file with its styles |

The page uses Stet's look, dialogs, tabs and shortcuts. It leaves out extra/zoomable, since the diagram is made of buttons and fits itself to the window, and dragging it would fight with scrolling on a phone. It leaves out toasts and tooltips, which would cover the diagram, and has a line of text for each of those jobs. The results are a plain numbered list, with nothing for extra/data_table to sort or filter.
