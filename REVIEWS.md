# Reviews

## 2027-01-09, of d29b2f1

### What I tried

I played the built page in Chromium. An independent model checked 18 random wins, three in each round, and 36 practices that mixed arranged heats with the Current's: the results, badges, lines, refusals, rankings that answer false calls, and the save. In 36 more, following the coach ended at the pace. Nothing was wrong there.

I also tried two tabs, double clicks, keys under a dialog, full storage, a browser that was really killed, two dozen damaged saves, a debrief of 307 heats, and a practice in six window sizes from 320 pixels, five of them with touch.

### Bugs

README.md says, "If another tab changes the open round, whatever is under way here is dropped." Both bugs break that rule.

**1. A "Start this round over?" that's left open washes away what another tab has played since, even a win.**

- Input: open The Narrows in two tabs, and run two heats. In tab A, press Start over, and leave the question open. In tab B, play on and win. Back in A, press "Wash them away".
- Right: B's first move drops the question, or else the yes is refused. It was asked about an unfinished attempt of two heats, so the win and its debrief should stay.
- Seen: the question stayed up. The yes emptied the round in both tabs and in the save, and the ten-heat win and its debrief couldn't be got back. The best pearls were kept. If B starts over and runs two heats of a new attempt, A's yes washes those away too.

**2. An "Ask the coach?" that's left open marks another tab's new attempt as coached.**

- Input: open The Rock Pool in two tabs, and run one heat. In tab A, press Coach, and leave the question open. In tab B, start over and run a heat. Back in A, press "Yes, coach me".
- Right: the question is dropped, or the yes is refused at no cost. It said "this attempt" of one that's gone, so B's should stay uncoached.
- Seen: the question stayed up, and the yes saved `"hint"` in B's new attempt, which then can't earn three pearls.

### For the owner to decide

Each of these keeps the rules as they're written.

- **The debrief can blame or praise a first heat, though all full first heats are alike.** In The Kelp Cup, a first heat of swimmers 1 2 4 13 21 is marked "cost 1", and one of 2 7 8 15 19 isn't marked. The player can't see those numbers. Of 40 random full first heats, 7 cost 1 there, and all 40 saved 1 in The Deep Middle. The other four rounds had no marks.
- **Some damage loses progress with no notice,** since it counts as a part that's missing. `"pearls": null` loses all pearls, `"attempts": null` all attempts, and `"moves": null` one round's heats. So does one wrong letter in any of those names. A null in place of one round's pearls does bring the notice.
- **Two tabs that save at the same instant lose a heat, even in different rounds, and neither says so.** That happened in 10 of 10 tries that were timed to the millisecond. It's a known limit, and a person could hardly do it.
- **A killed browser can come back in the wrong round.** I ran heats in The Needle and killed the browser within two seconds. It reopened in The Kelp Cup. The heats were still there, under The Needle's tab.
- **In a short window, a practice's lanes scroll out of sight while its buttons stay.** At 320×568, 844×390 and 1366×650, at the foot of an eight-heat diagram, nothing shows the order that "Swim in this order" will use. On a touch screen 320 wide, "Swim!" also drops to a second row, though it's still in sight.
