# Reviews

## 2027-01-09, of 385ef0d (a second look, where the review below didn't)

**One bug found.** It loses play, but is rare, since a save has to fail first.

### The bug: after one failed save and a press in another tab, a tab stops saving, even with room

1. On a fresh day 1, in tab A, ask Hester "How is home?".
2. Fill the site's storage. I wrote the longest text that would fit under another key of `localStorage`.
3. In A, register Hester & Winifred. It rightly says "Your changes couldn't be saved on this device". Press "Dismiss".
4. Remove the other key, so that there's room again.
5. Open tab B, ask Winifred "Any fears?", and close B.
6. In A, uncover all four bonds, register Juniper & Zebedee and close the office. Then reload.

**The right answer.** README.md says "Tabs share one game. A press in a tab that has missed a save only brings it up to date." So A's first press in step 6 should bring it up to date with B's save. Storage has room, so what's played after that should outlast the reload.

**What it did.** A never showed B's note. It played on, with no warning, and awarded the Sharp Eye and the Light Touch, but saved none of it. The reload gave an open office, "0 of 4" bonds and an empty register. Only the two questions of steps 1 and 5 were in storage, and nothing was kept aside.

Waiting 75 seconds before step 6 didn't help, and nor did starting another day in A. If B stays open, the two tabs show different games. Without "Dismiss", the notice stays up, but A still doesn't save. Without B's question, everything is saved.

### What I tried

All of it was on the released page, in Chromium. Nothing else broke a rule.

- **Storage** that's blocked outright, cleared in mid-game, or full and then freed, and coming back by the Back button after another tab has played.
- **400 jumps to an unrelated game,** saved by another tab while this one showed a dialog, a confession's reason or the letters. In 111 of them it was frozen meanwhile. Each time it matched a fresh tab, with no panic.
- **All 365 days at 320 pixels wide,** solved and closed. No text overlapped or left its box at any ticket, or on the Scales, the Casebook, the closing question or the letters.
- **A day by keyboard alone,** Escape and a click outside on every dialog, and the calendar typed a character at a time.
- **All 144 portraits with a borrowed manner.** Each has its animations running.
- **The whole year in one tab,** by "On to day N" and round to day 1. The heap grew by 1 MB. On three days with the processor slowed six times, the slowest press took 0.65 seconds.
- A phone on its side, a window of 320 by 256, larger default type, and forced colors.

### For the owner to decide

The four points in the review below still stand. These are new, and break no rule.

1. **Once it's dismissed, the notice of a failed save doesn't come back while saves go on failing.** With storage full, register a pair, press "Dismiss", register two more and reload. All three go, and the last two brought no warning. A player on a phone has reason to dismiss it: at 390 by 750, it covers both "Take back" and "Put them away" on the Scales.
2. **Very large type doesn't fit a narrow screen.** With the browser's default at 24 pixels, on day 6 at 390 wide, the page and the Scales scroll sideways, and Umbrella's name and figure are cut off until they're scrolled to. The body text stays at 16 pixels all the same. A default of 20 fits.
3. **With dark forced colors, the Scales' "on paper" lines are almost black on black.** The pairings beside the drawing still say the same in words.

## 2027-01-09, of 0de5c14 (after "Take back")

**No bug found.**

### What I tried

All of it was on the released page, in Chromium.

- **All 365 days, against a model written for this review.** Each was solved from the papers and notes alone, and then played with random questions, confessions and presses on the Scales, "Take back" among them (about 13,000 in all). Each had a reload, a second tab and two closings. The lines and their order, the day's forecast, the circles, the warnings, the closing question, the letters' hearts and order, the seals and the kindest register all agreed.
- **Every wrong challenge on days 1 to 12** (2,063), some of them twice. Each brought the right complaint, counted once.
- **The ticket's cases 2, 3, 6, 7 and 8,** with case 6's game saved by the previous release.
- **Doing things twice:** double clicks, double taps and a held Enter, on buttons that strike out, choose, close or start a day. None pressed the button that came up in its place.
- **Saving:** two tabs pressing at the same instant, full storage, a save cut short, and one of 5,000 moves. In the race, one of the two presses counts, and both tabs show the same register.
- Odd numbers in the calendar, the Casebook's search, dark mode, and screens from 320 to 1920 pixels wide.

### For the owner to decide

These could hurt a player, but break no rule. README.md already names the first three.

1. **Going back to the previous release loses the day.** On day 1, press "Let the swaps stand" and close the office. Then load the previous release. It says that the save couldn't be read, and its first question replaces the game, in the new release too. The old text is kept aside, but no screen brings it back. A tab that was already open before the upgrade did no harm: it said "Your changes couldn't be saved on this device". README.md said that it would overwrite the game, and I've corrected that.
2. **"On to day 2" drops the finished day at one press.** It stands beside "Turn back the year" and doesn't ask, and no screen brings back the notes, the letters or the seals.
3. **A killed browser forgets its last moves, and doesn't say so.** I registered six pairs, pressed "Take back" three times and killed Chromium. It reopened with all six lines.
4. **At the foot of the page, the desk's "Take back" slides from under the finger.** Register day 1's six pairs on a screen of 390 by 750, scroll to the bottom, and tap it three times in the same spot. The first tap removes a line and the button moves down 26 pixels, so the other two miss. It's the same with a mouse at 1280 by 900, with ticket 1 at the desk. Nothing is lost, but a comment in book.stet says that it's meant to stay under the pointer.

### What the claims permit

I planted three slips in a scratch copy, and `stet prove` passed with each. The committed code has none of them. README.md now says what's only tested in each case.

- A circle's total and the day's give the exact hearts before anyone has been asked about home, which gives the answer away.
- The nearest of the kindest registers is picked by counting only the lines added, and not those struck out.
- A press on the Scales strikes out a line that it should keep and stamps it again, which changes the register's order.
