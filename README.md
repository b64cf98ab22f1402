# The Registry of Familiars

A small detective game, in HTML and SVG. You're the clerk who registers witches and their animals, and several pairs in today's queue have traded partners on the quiet.

1. **Call a pair, and question both halves.** Partners catch each other's habits, and one that isn't fading is the present partner's. So look for one that the partner on paper doesn't have.
2. **Press "Whose?" and name the secret partner.** If the name is right and the habit isn't fading, they confess, and tell you why. Otherwise they complain.
3. **Register the old pairing or the new.** Ask about home first, and weigh the register on the Scales, since not every swap was wise. "Take back" undoes a change. Whoever you leave out spends the year alone.
4. **Close the office,** and read the letters that come a year later.

There are 365 days, each with the same queue for everyone. The Handbook has the details, and the Casebook gathers what you've found. The day that you're on is saved in the browser.

    stet run --watch    # serves it at http://127.0.0.1:8080
    stet test           # a few of the tests need Chromium, and --scripts needs Python too
    stet prove
    stet release        # writes the site to site/dist

It's written in Stet, whose pages are experimental. It has been tried only in Chromium.

## The rules that it keeps

The proofs cover the game's rules, and not the page. What the page draws, what its words mean, which move a button makes, and saving, reloads and tabs are only tested. So is which tempers suit or grate on which, and every count of hearts depends on that.

A *move* is one thing that the clerk does, such as a question or a stamp. *Hearts*, from 0 to 4, say how well someone's year went. The three *seals* are the clerk's awards. A *circle* is a group of tickets that uncovered bonds link together.

| Rule | How it's known | In site/src/rules/ |
|-|-|-|
| Every borrowed habit is one that a present or former partner has. | Proved. | applicant.stet |
| A fading habit is a former partner's, who is in the papers. | Proved. | applicant.stet |
| Each swap leaves a clue: a habit that no partner in the papers has. For at least one half of the new pair, the clues together fit the secret partner and nobody else in the queue. | Checked on every deal, by a check that's proved. That all 365 days pass it, and that each has just one solution, is only tested. | day.stet |
| An earlier partner is of the other kind, and isn't in the queue. | Checked on every deal, in the same way. | day.stet |
| The queue lists every pair on paper, once. | Proved. | day.stet |
| Nobody who is faithful shows a clue, and nobody confesses to a bond that they don't have. | Proved. | applicant.stet, sitting.stet |
| While the office is open, naming the secret partner for a noted habit that isn't fading always brings the confession and no complaint. That's so even if a partner in the papers has the habit too. | Proved. | sitting.stet |
| Until the bond is uncovered, any other challenge of a noted habit brings a complaint. The same challenge counts only once. | Proved. | sitting.stet |
| A complaint cites the partner on paper if they have the habit. If not, it cites the earlier bond for a fading habit, and is a denial for any other. Nobody denies their present partner. | Proved. | sitting.stet |
| No witch or animal is registered twice, even by taking back. | Proved. | register.stet |
| While the office is open, a pairing can be registered just when both halves are free, and it's on paper or has been uncovered. Nothing else gets into the register, and striking out removes only its own line. | Proved. | sitting.stet |
| A press that changed the register, and then "Take back", leave the whole day exactly as it was, with the lines in the same order. Earlier presses can still be taken back. | Proved. | sitting.stet |
| "Take back" passes over any press that changed nothing, and can't itself be taken back. A day begins with nothing to take back, and taking back everything empties the register. | Proved. | sitting.stet |
| Each move changes only its own part of the day. None loses a note, a confession or a complaint, and "Turn back the year" only reopens the office. | Proved. Starting a day isn't a move, and clears everything. | sitting.stet |
| A saved game is its moves, each played once and in order from a clean start. | Proved. | sitting.stet |
| Everyone in the queue is in exactly one letter, with their registered partner or alone. | Proved. | outcome.stet |
| The letters are in ticket order, by their writer, with a witch before an animal. | Proved. | outcome.stet |
| Everyone has exactly the hearts that the Handbook gives for their need and temper. Nobody who's alone has all four, or more than they'd have with a partner who meets their need and doesn't grate. | Proved. | fortune.stet |
| A need, a quarrel or a kindred temper is given as the reason for a swap only when it's true. It's a whim just when the swap gained them nothing in need or temper. | Proved. | fortune.stet |
| The Sharp Eye is awarded just when every secret bond was uncovered. The Light Touch is awarded just when at least one was, and nobody complained. | Proved. | outcome.stet |
| The Kind Heart is awarded just when the register brings the most hearts possible, whatever was missed and whoever complained. | It's proved to go just to a register that reaches the report's "possible" figure. That this figure really is the most possible is only tested, on all 365 days. | outcome.stet |
| The seals are awarded for the day as it stood at the first closing, and no later move changes that. | Proved. | sitting.stet |
| Each forecast is the figure that the Handbook gives, so only "How is home?" narrows it. | Proved for each applicant. That a circle's total and the day's are the sums of those, and so give nothing away, is only tested. | forecast.stet |
| The letters' hearts are within the forecast, for each applicant, each circle and the day. They equal it once everyone has been asked about home. | Proved. | forecast.stet |
| Every ticket is in a circle. A circle has all of its people's pairings that are on paper or uncovered, and no hidden bond. None of its pairings leads out of it. | Proved. | circles.stet |
| Only uncovered bonds join tickets into a circle, no ticket is in two, and the circles are in ticket order. | Only tested, on all 365 days with every set of bonds uncovered. | circles.stet |
| Choosing a pairing on the Scales registers it, and strikes out just the lines in its way. The warning names just those who would lose their partner. "As on paper" and "Let the swaps stand" give a circle just those lines, and every other line stays. | Which lines are left, and whom the warning names, are proved. That the other lines keep their order is only tested. | amendments.stet |
| No register brings more hearts than the one under "What would have been kindest?", and none as good is fewer changes away. It's offered just when it beats the present one, with the changes that lead to it and everyone whose hearts would differ. | Proved, except for counting the changes, so "fewest" is only tested, on all 365 days. That it reaches the "possible" figure, and marks the hidden bonds, is only tested too. | kindest.stet |

The compiler also checks that every save goes through one function, in saving.stet.

### What's only tested

These are tried in every case:
- **The days don't change.** All 365, and the cast's needs, tempers, gifts and habits, are compared with a record of them, in rules/published.tests.
- **Every day has something to decide,** and its best possible score is the best of all its registers.
- **An answer tells of the right habit or temper,** and says "fading" just when the habit is.
- **A letter tells of the right need, tempers and hearts,** for all 144 pairs and all 24 who could be alone. No two share a sentence about living alone.
- **A reason for a swap tells of the right motive and partners,** and all that it says of either home is so.

The last three know a line by a few telltale words, so they catch one that's in the wrong place. If you rewrite a line, choose its words again, since no test can tell what it means.

These are tried on every control that the Tab key reaches, in a few scenes of the first day: a tab that has missed a save changes nothing, and two presses of Enter lose nothing of a day that's under way.

The Casebook is compared with the desk on two days, for every set of questions that an applicant could be asked.

The report's seals are compared with those of the first closing, on days and moves that are drawn at random.

Every word on the Scales is compared with what follows from the clerk's notes alone, on days and notes that are drawn at random. Their drawing is measured on day 6, from 320 to 1024 pixels wide, and its eight pairings are chosen by keyboard.

"Take back" is compared with a clerk's memory of the register, over random presses in two tabs on two days. It's measured on the Scales at 320 pixels wide, and pressed by keyboard. Its place is measured through a long history on day 6, at every ticket and three widths.

What each tab shows, and whether it warns, are compared with a model, over random play in two tabs while storage fills and empties and saves go unheard. The warning's place is measured on every screen of the office and the letters, at two sizes.

Two scripts in test/ change the browser's own settings. One measures every word in large type, on four days that have the whole cast. The other reads the Scales' lines from their pixels, in dark and light forced colors. All the measuring was done in Liberation Serif, and a much wider font may not fit.

These are tried on examples: the letters' openings, admissions and complaints, the question at closing, saving, games that were saved by earlier releases, saves that can't be read, several tabs at once, starting a day over, four widths of screen, and all that the page shows. Six days are solved through the page, from only what's on the screen.

Tests check that each of the cast gets their own drawing, and which animation each manner names. None judges how they look, or whether a greeting or a whim suits its speaker.

## Its other rules

- A pair who have swapped come to the desk with their old partners, as their papers say. A new pairing can be registered only after a confession.
- Questions are free, and a complaint costs only a seal, so a clue can never be lost.
- An earlier partner is one of the cast who isn't in today's queue. Their fading habits are the red herrings.
- The letters follow the register, and not the secret bond. Some are happier alone, so the best register may leave a pair out.
- "Turn back the year" reopens the same day, to try other decisions. The seals and their citations stay as they were at the first closing, in saved games too. After a later closing, the report says so and gives the present register's hearts, and the letters and "What did I miss?" follow the day as it now stands. Starting the day over clears everything.
- Of the game, only the day's number and the moves are saved. So a change to the dealing, or to the cast, would change the queue under anyone's saved game, and a test refuses it.
- A saved game's challenges are judged by today's rule, whenever they were made. Once one of them has uncovered a bond, later challenges of either half count for nothing.
- The Casebook has a note for every question that has been asked, such as "no borrowed fear", and each earlier bond's name and habits. Its search finds all of those.
- "On to day 2" drops the finished day without asking, and no record of its seals is kept.
- A save that can't be read gives a clean first day, and the first screen says so until play has been saved again. Its text is then kept aside.
- A browser that's killed may lose the last minute of moves.
- The calendar opens blank, so that no day is wiped until a number has been typed.
- Tabs share one game. A press in a tab that has missed a save only brings it up to date. "Close the office?" goes away if another tab starts a day, and is asked again if that tab has left someone else out. At the first closing, it's asked again if anything that it said has changed.

### When a save fails

- After any move, either a reload gives back the game on screen, or the page says that it isn't saved. A tab never saves over play that it hasn't shown.
- Play goes on, and a warning stays at the foot of the window, above any dialog, until the game on screen is the saved one. It can't be dismissed. Presses go through it, and the page and the dialogs leave room for it.
- If no other tab has saved meanwhile, the tab keeps its moves, and saves them with its next one. That's so even if the storage was cleared to make room.
- If another tab has saved, that game wins, and the unsaved moves go, with any answer or challenge that's on screen. The tab shows the saved game by its next press at the latest, and saves as usual from then on.

### Type and colors

- All the text follows the browser's default size of type. With up to 24 pixels at 390 wide, and up to 20 at 320 wide, nothing scrolls sideways, no name or figure is cut off, and no ticket number overlaps a portrait.
- In forced colors, dark or light, the Scales draw in the system's colors. A pairing on paper is still a solid line, an uncovered bond is dashed, and a registered one lies on a broad band.

### The Scales, and closing

- The Scales can be consulted while the office is open, and are put away if another tab closes it or starts a day. They give away nothing that the clerk hasn't found out, never recommend a pairing, and never give the most hearts possible.
- Tickets that uncovered bonds link together form a circle, and any other ticket is a circle by itself. Circles are in order of their lowest ticket.
- Only "How is home?" informs a forecast. Someone who hasn't been asked has 0 to 4 with a partner, and 0 to 3 alone. Someone who has been asked has an exact figure alone, and with a partner who has been asked too. With one who hasn't, it's 2 to 4 if their need is met, and else 0 to 2.
- A circle's total and the day's run from the sum of the lows to the sum of the highs, for the register as it stands. The letters' hearts are always within the forecast, and equal it once everyone has been asked.
- Choosing a pairing on the Scales registers it and strikes out any lines in its way, and says beforehand who would be left alone. "As on paper" and "Let the swaps stand" replace a circle's lines with its pairs on paper, or with just its uncovered bonds. Each press takes effect whole or not at all, and leaves other circles' lines as they were.
- The first closing always asks. It says that the seals will be final, and gives the forecast, how many bonds are still hidden, and anyone who'll be alone. A later closing asks only if someone will be alone. Those who will be are named in ticket order, with a witch before an animal.
- When the present register falls short, "What would have been kindest?" takes the best register that's fewest lines away, struck out or added. It lists those changes, marks each that needs a hidden bond, and gives the hearts of everyone who would fare differently.
- The letters are in ticket order, by their writer, with a witch before an animal. Each of the cast has their own sentence about living alone.

### Taking back

- "Take back" is in the register at the desk, and on the Scales. It puts the register back as it was before the last press that changed it, with the same lines in the same order. It doesn't ask first, and is disabled when there's nothing to take back.
- It stays in one place as it's pressed, wherever the page is scrolled to, and whichever ticket is at the desk. For that, the register always has a ruled line for each ticket.
- The presses that count are Register, Strike out, Choose, "As on paper" and "Let the swaps stand". Each is taken back whole, and one that changed nothing doesn't count.
- Pressing it again goes one press further back, as far as the empty register that the day began with. Taking back can't itself be taken back, and there's no redo.
- It works the same after a reload, and from any tab. Starting a day leaves nothing to take back.
- Only the register goes back: notes, confessions and complaints stay. After "Turn back the year", it reaches the presses from before the closing too, and the seals stay as they were.
- Games that were saved before there was a "Take back" open as they were. For what was done in them until then, each line that was stamped or struck out counts as one press, even if one press on the Scales changed several.
- A release from before "Take back" can't read a game in which the Scales or "Take back" have since been pressed. A tab that was left open on it says that it can't save, and needs a reload. If that release is loaded again, it starts afresh, and its first move replaces the game.

## The code

In site/src/, rules/ has no vars or views, and office.stet holds the state. words/ has the writing, art/ has the drawings, and screens/ has the views. The styles are in site/styles/.

It uses Stet's look, icons, tabs, dialogs and data table. It leaves these parts:
- **The data table, on the Scales,** because a circle has at most eight pairings, which stand beside its drawing, and there's nothing to sort or search.
- **Toasts,** because every answer and stamp stays where it was made, and "Take back" is the undo. The warning of unsaved moves isn't one either, since a toast can be dismissed, and covers the corner where the Scales have a button.
- **Tooltips,** because every button has its words on it.
- **The combobox,** because there are at most six suspects, whose habits have to be seen side by side.
- **Shortcuts,** because the arrow keys already move along the queue, and the other actions each belong to one applicant.
