# Heats in the Kelp

Two dozen mermaids, seahorses and eels want medals, but the kelp course holds only a few at once, and nobody has a clock. You pick each heat and see just its finishing order. There's no secret ranking: the Current makes up each result to be unhelpful, and never contradicts itself.

Click swimmers, or type their initials, and press **Swim!** The diagram grows to show who must be faster than whom, and pointing at a swimmer says where it could still finish. When you can prove the answer, press **Name the podium**. Announce too soon, and you're shown a whole ranking that fits every heat and says that you're wrong.

It's written in Stet, whose pages are experimental, and it has only been tried in Chromium. It needs Node 22.15 or later to build.

    stet run --watch    # serves it at http://127.0.0.1:8080
    stet prove          # proves the claims
    stet test           # runs the tests, some of them in Chromium
    stet release        # writes the site to site/dist

## How it plays

- Three rounds ask for the podium of 24, in order, with 5, 4 and 3 lanes. Three more ask for the middle swimmer. Two dozen have no single middle, so those have fields of 9, 15 and 23. Any round can be opened at any time.
- A heat takes from two swimmers up to the number of lanes. It can't be undone, though a round can be started over.
- A false call costs as much as a heat. Making par without the coach earns three pearls, coming within two of it earns two, and any other win earns one.
- Par is the number of heats that the coach needs. It isn't known to be the fewest possible.
- The Current looks one heat ahead. It tries every order that fits, and takes the one that leaves the swimmers furthest from being ruled out.
- Each round's moves and best pearls are saved in the browser. Saved moves are replayed through the rules, and one that breaks them is ignored.

## The rules that it keeps

These are proved, for any heats, about the code in site/src/rules. A ranking *fits* if it has the whole field with no ties, and agrees with every heat.

| Rule | Where |
|-|-|
| One strict ranking always fits every heat run so far. | `Evidence.ranking` |
| One swimmer counts as provably faster than another just when that's so in every ranking that fits. | `knows_just_what_is_provable` |
| A swimmer is ruled off the podium just when at least three others are provably faster. No ranking that fits would give it a medal. | `is_ruled_out` |
| A swimmer is ruled out of the middle just when more than half of the field is provably faster, or more than half provably slower. No ranking that fits has it in the middle. | `is_ruled_out` |
| A premature announcement is answered with a complete ranking that fits and contradicts it. A proved one is never refused. | `refute` |
| A round is won only by naming swimmers who have those very places in every ranking that fits. | `Game` |
| A heat's result has just the swimmers who were entered, and goes against no earlier heat. | `decide` |

The search that chooses a result isn't proved. Its choice is checked on every call, and a plain result that's proved to fit stands in if the check fails.

These are only tested:

- The Current never lets a round be settled while some result would keep it open. That's compared with trying every result, on fields of five.
- The coach makes par in each round, and knows when there's nothing left to find out.
- The diagram's lines lead from each swimmer to just those who are provably slower, and no two swimmers overlap.
- The score, the pearls and the saving.
- All that the page shows and does. Page tests play whole rounds, and read back the results, badges, lines, rankings and sentences.

## The code

| In site/src | What's there |
|-|-|
| rules/ | Rankings, evidence, goals, the Current and the coach, with no vars or views |
| diagram/ | Where the diagram's swimmers and lines go |
| progress, regatta, announcing, coaching, controls, keys | The page's state, and what changes it |
| cast, logbook, wording | The creatures, the saved data and the sentences |
| views/ | The markup, each file with its styles |

The page uses Stet's look, dialogs, tabs and shortcuts. It leaves out extra/zoomable, since the diagram is made of buttons and fits itself to the window, and dragging it would fight with scrolling on a phone. It leaves out toasts and tooltips, which would cover the diagram, and has a line of text for each of those jobs. The results are a plain numbered list, with nothing for extra/data_table to sort or filter.
