# The Registry of Familiars

A small detective game, in HTML and SVG. You're the clerk who registers witches and their animals, and several pairs in today's queue have traded partners on the quiet.

1. **Call a pair, and question both halves.** Partners catch each other's habits, so look for one that no partner in their papers has.
2. **Press "Whose?" and name the secret partner.** If you're right they confess, and tell you why. If you're wrong they complain.
3. **Register the old pairing or the new.** Ask about home first, since not every swap was wise. Whoever you leave out spends the year alone.
4. **Close the office,** and read the letters that come a year later.

There are 365 days, each with the same queue for everyone. The Handbook has the details, and the Casebook has all of your notes. The day that you're on is saved in the browser.

    stet run --watch    # serves it at http://127.0.0.1:8080
    stet test           # a few of the tests need Chromium
    stet prove
    stet release        # writes the site to site/dist

It's written in Stet, whose pages are experimental. It has been tried only in Chromium.

## The rules that it keeps

| Rule | How it's known | In site/src/rules/ |
|-|-|-|
| Every borrowed habit is one that a present or former partner has. | Proved. | applicant.stet |
| Each swap leaves clues that fit one secret partner and nobody else in the queue. | Checked on every deal, by a check that's proved. That all 365 days can be dealt is tested, and so is that each day's evidence has just one explanation. | day.stet |
| Nobody who is faithful shows a clue, or confesses. | Proved. | applicant.stet, sitting.stet |
| While the office is open, asking about a clue and naming its owner always uncovers the bond. | Proved. | sitting.stet |
| No witch or animal is registered twice. | Proved. | register.stet |
| Only a pairing on paper, or a secret one that's been uncovered, is registered. | Proved. | sitting.stet |
| Everyone in the queue is in exactly one of the households that write, with their registered partner or alone. | Proved. | outcome.stet |
| Someone with a partner has all four hearts just when their need is met and their tempers suit, and none just when it's unmet and they grate. Nobody who's alone has all four. | Proved. The exact counts in between, and for those alone, are only tested. | fortune.stet |
| A need, a quarrel or a kindred temper is given as the reason for a swap only when it's so. | Proved of the motive that's picked. Its wording is only tested. | fortune.stet |

The rest is only tested: the words of the interviews and letters, the seals and the best possible score, saving, and all that the page draws. The tests read a sample of the writing and not every line, and no test judges the drawings or their movement.

## What I decided

- A pair who have swapped come to the desk with their old partners, as their papers say. A new pairing can be registered only after a confession.
- Questions are free, and a complaint costs only a seal, so a clue can never be lost.
- An earlier partner is one of the cast who isn't in today's queue. Their fading habits are the red herrings.
- The letters follow the register, and not the secret bond. Some are happier alone, so the best register may leave a pair out.
- "Turn back the year" reopens the same day, to try other decisions. The seals are then worked out afresh.
- Only the day's number and the moves are saved. So a change to the dealing, or to the cast, changes the queue under anyone's saved game.

## The code

In site/src/, rules/ has no vars or views, and office.stet holds the state. words/ has the writing, art/ has the drawings, and screens/ has the views. The styles are in site/styles/.

It uses Stet's look, icons, tabs, dialogs and data table. It leaves these parts:
- **Toasts,** because every answer and stamp stays where it was made, and striking out is the undo.
- **Tooltips,** because every button has its words on it.
- **The combobox,** because there are at most six suspects, whose habits have to be seen side by side.
- **Shortcuts,** because the arrow keys already move along the queue, and the other actions each belong to one applicant.
