# Reviews

## 2027-01-09, of d29b2f1

### What I tried

I played the built page in Chromium. An independent model checked 18 random wins, three in each round, and 36 practices that mixed arranged heats with the Current's: the results, badges, lines, refusals, rankings that answer false calls, and the save. In 36 more, following the coach ended at the pace. Nothing was wrong there.

I also tried two tabs, double clicks, keys under a dialog, full storage, a browser that was really killed, two dozen damaged saves, a debrief of 307 heats, and a practice in six window sizes from 320 pixels, five of them with touch.

### Bugs

README.md says, "If another tab changes the open round, whatever is under way here is dropped." Both bugs break that rule.

**1. A "Start this round over?" that's left open washes away what another tab has played since, even a win.**

- Input: open The Narrows in two tabs, and run two heats. In tab A, press Start over, and leave the question open. In tab B, play on and win. Back in A, press "Wash them away".
- Right: B's first move drops the question, or else the yes is refused. It was asked about an unfinished attempt of two heats, so the win and its debrief should stay.
- Seen: the question stayed up. The yes emptied the round in both tabs and in the save, and the ten-heat win and its debrief couldn't be got back. The best pearls were kept. If B starts over and runs two heats of a new attempt, A's yes washes those away too.

**2. An "Ask the coach?" that's left open marks another tab's new attempt as coached.**

- Input: open The Rock Pool in two tabs, and run one heat. In tab A, press Coach, and leave the question open. In tab B, start over and run a heat. Back in A, press "Yes, coach me".
- Right: the question is dropped, or the yes is refused at no cost. It said "this attempt" of one that's gone, so B's should stay uncoached.
- Seen: the question stayed up, and the yes saved `"hint"` in B's new attempt, which then can't earn three pearls.

### For the owner to decide

Each of these keeps the rules as they're written.

- **The debrief can blame or praise a first heat, though all full first heats are alike.** In The Kelp Cup, a first heat of swimmers 1 2 4 13 21 is marked "cost 1", and one of 2 7 8 15 19 isn't marked. The player can't see those numbers. Of 40 random full first heats, 7 cost 1 there, and all 40 saved 1 in The Deep Middle. The other four rounds had no marks.
- **Some damage loses progress with no notice,** since it counts as a part that's missing. `"pearls": null` loses all pearls, `"attempts": null` all attempts, and `"moves": null` one round's heats. So does one wrong letter in any of those names. A null in place of one round's pearls does bring the notice.
- **Two tabs that save at the same instant lose a heat, even in different rounds, and neither says so.** That happened in 10 of 10 tries that were timed to the millisecond. It's a known limit, and a person could hardly do it.
- **A killed browser can come back in the wrong round.** I ran heats in The Needle and killed the browser within two seconds. It reopened in The Kelp Cup. The heats were still there, under The Needle's tab.
- **In a short window, a practice's lanes scroll out of sight while its buttons stay.** At 320×568, 844×390 and 1366×650, at the foot of an eight-heat diagram, nothing shows the order that "Swim in this order" will use. On a touch screen 320 wide, "Swim!" also drops to a second row, though it's still in sight.

## 2027-01-09, again, of a964bd2

The code is the same as in the review above, so its two bugs still stand. I looked where it didn't, and found two small bugs in what's shown, and none in the rules or the save.

### What I tried

All of this was on the built page in Chromium, and went right except as noted below.

- **Random play at real speed,** about 4,500 steps of mouse, touch and keys in four window sizes, with presses, reloads and changes of round during races. After each step an independent model checked every swimmer's sentence, the commentary, the places on the course, the debrief's rings, any ranking and the saved heats.
- **The diagram in pixels,** in 30 shapes and five window sizes, including 12 pairs, a chain of 24, and 144 crossing lines. No swimmers overlapped, each could be reached, and each line ended at its own two. In one contrived shape, at 667×375, a line also crossed the disc of a third.
- **The browser:** Back to a cached page, a frozen tab, blocked storage, site data cleared during play, going offline, a worker that's missing or stalls, and a killed browser that had its clock set back or reopened in two tabs.
- **An upgrade** from a real build of the first release, 1d42410.
- **The keyboard alone, forced colors, and a processor slowed six times.** There, the coach and a heat each took under half a second after 1,000 heats.

### Bugs

Both begin from the win in The Narrows under "Cases" in TICKET.md.

**1. In high contrast, earned pearls vanish, and only unearned ones show.**

- Input: turn on forced colors, as Windows' contrast themes do (I emulated it). Open that win, with three pearls already earned in The Kelp Cup. Then open its debrief at step 4.
- Right: the win shows two pearls, and The Kelp Cup's tab three. The debrief rings both heats in the diagram, as README.md says.
- Seen: the win shows one circle. The Kelp Cup's tab shows nothing, while rounds that were never won show three circles. Only the open round's tab is right. The debrief rings the coach's heat, and not the one that was run next.

**2. The swimmer with the focus can be almost out of sight.**

- Input: run that win's first eight heats in a desktop window of 360×800, and press Tab until swimmer 23, who came last in heat 8, has the focus.
- Right: the diagram scrolls to show it. README.md lists "the swimmer with the focus" among the things that are in sight.
- Seen: the diagram stayed where it was, with 4 of the swimmer's 30 pixels showing at its right edge, and no name. Only the caption says who it is. It happens in a wide window too: with all 24 in one chain at 1366×768, 4 of 28 pixels showed. And at 320×256, which is 400% zoom on a desktop, Tab in a practice from step 8 leaves nearly every swimmer half hidden or more under the stage.

### For the owner to decide

- **One stray click loses a win and its debrief.** Play again doesn't ask, and at 1366×800 it appears just where "Close debrief" was. A double click is ignored, but a separate click 0.6 seconds later washed the win away. The best pearls are kept.
- **A tab that's still on the first release plays on, and that play is lost with no notice.** I opened today's release in a second tab and changed its round, which saves. Then I won Half Tide in the old tab, and reloaded it. Half Tide had no heats and no pearls. README.md only warns of going back to such a release.
- **A reload can open another tab's round.** Tab B looked at The Needle, and then tab A ran a heat in The Kelp Cup and reloaded. A opened in The Needle, with nothing lost.
- **If the request for the background worker stalls, no pace shows.** They were all still blank after 70 seconds. If it fails outright, the page works them out itself, as README.md says.
- **After a window is narrowed, nothing may name the open round,** since only a load or a change of round moves the row of tabs. I saw that in The Deep Middle, going from 1366 pixels to 390.
