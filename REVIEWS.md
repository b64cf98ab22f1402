# Reviews

## 2027-01-09, of 0de5c14 (after "Take back")

**No bug found.**

### What I tried

All of it was on the released page, in Chromium.

- **All 365 days, against a model written for this review.** Each was solved from the papers and notes alone, and then played with random questions, confessions and presses on the Scales, "Take back" among them (about 13,000 in all). Each had a reload, a second tab and two closings. The lines and their order, the day's forecast, the circles, the warnings, the closing question, the letters' hearts and order, the seals and the kindest register all agreed.
- **Every wrong challenge on days 1 to 12** (2,063), some of them twice. Each brought the right complaint, counted once.
- **The ticket's cases 2, 3, 6, 7 and 8,** with case 6's game saved by the previous release.
- **Doing things twice:** double clicks, double taps and a held Enter, on buttons that strike out, choose, close or start a day. None pressed the button that came up in its place.
- **Saving:** two tabs pressing at the same instant, full storage, a save cut short, and one of 5,000 moves. In the race, one of the two presses counts, and both tabs show the same register.
- Odd numbers in the calendar, the Casebook's search, dark mode, and screens from 320 to 1920 pixels wide.

### For the owner to decide

These could hurt a player, but break no rule. README.md already names the first three.

1. **Going back to the previous release loses the day.** On day 1, press "Let the swaps stand" and close the office. Then load the previous release. It says that the save couldn't be read, and its first question replaces the game, in the new release too. The old text is kept aside, but no screen brings it back. A tab that was already open before the upgrade did no harm: it said "Your changes couldn't be saved on this device". README.md said that it would overwrite the game, and I've corrected that.
2. **"On to day 2" drops the finished day at one press.** It stands beside "Turn back the year" and doesn't ask, and no screen brings back the notes, the letters or the seals.
3. **A killed browser forgets its last moves, and doesn't say so.** I registered six pairs, pressed "Take back" three times and killed Chromium. It reopened with all six lines.
4. **At the foot of the page, the desk's "Take back" slides from under the finger.** Register day 1's six pairs on a screen of 390 by 750, scroll to the bottom, and tap it three times in the same spot. The first tap removes a line and the button moves down 26 pixels, so the other two miss. It's the same with a mouse at 1280 by 900, with ticket 1 at the desk. Nothing is lost, but a comment in book.stet says that it's meant to stay under the pointer.

### What the claims permit

I planted three slips in a scratch copy, and `stet prove` passed with each. The committed code has none of them. README.md now says what's only tested in each case.

- A circle's total and the day's give the exact hearts before anyone has been asked about home, which gives the answer away.
- The nearest of the kindest registers is picked by counting only the lines added, and not those struck out.
- A press on the Scales strikes out a line that it should keep and stamps it again, which changes the register's order.
