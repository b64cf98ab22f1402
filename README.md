# The Registry of Familiars

This is a small detective game that runs in a browser. You're the clerk who registers witches and their animals, and several pairs in today's queue have traded partners on the quiet. You find out who is really bonded to whom, decide which swaps should stand, and learn a year later how everyone fared.

## How to run it

It's a web page, written in Stet. Run this, and open http://127.0.0.1:8080.

    stet run --watch

`stet prove --thorough` proves the claims, and `stet release` writes the site to site/dist. `stet test --scripts` runs the tests, some of which need Chromium and Python.

## How to play

1. **Call a pair, and question both halves.** Partners catch each other's habits, so look for one that isn't fading, and that the partner on paper doesn't have.
2. **Press "Whose?" and name the secret partner.** If you're right, they confess and tell you why.
3. **Register the old pairing or the new.** Not every swap was wise, so ask about home first, and weigh the register on the Scales.
4. **Close the office, and read the letters.** Everyone gets from 0 to 4 *hearts* for how their year went, and you can earn three awards, called *seals*.

The game's Handbook has the details, and its Casebook gathers what you've found.

### An example

Start on a fresh day 1, and press "Open the office". Hester and her goose Winifred are at the desk.

1. Ask Winifred "Any cravings?". She craves pickles, and Hester doesn't.
2. Press "Whose?", choose Bryony, and press "Make the challenge". They confess.
3. Press "Back to the desk", and then "Register" on the card for Bryony & Winifred.
4. Press "Close the office", and then "Leave them alone".

You get 11 letters, and only the Light Touch is awarded. The report says:

    You found 1 of 4 secret bonds.
    Nobody complained about you.
    20 hearts, of a possible 32.

## What's proved, and what's only tested

Most of the game's logic is proved, for every run of moves. That includes that every borrowed habit comes from a real partner, that nobody is registered twice, and that hearts follow from needs and tempers. That each swap leaves a clue is checked on every deal.

The page is only tested. That covers what it draws, what its words mean, which move a button makes, and saving, reloads and tabs. So is which tempers suit or grate on which, and every count of hearts depends on that.

Below, **a rule is only tested unless it's marked as proved.** The claims are in site/src/rules/.

## The rules

### The queue

- Every borrowed habit is one that a present or former partner has. A fading one is a former partner's, who is in the papers. *Proved.*
- The queue lists every pair on paper once, so those who have swapped come with their old partners. Nobody who is faithful shows a clue, which is a habit that no partner in the papers has. *Proved.*
- For at least one half of each secret pair, the clues together fit the secret partner and nobody else in the queue. An earlier partner is of the other kind, and isn't in the queue. *A proved check refuses any deal that breaks these.*
- There are 365 days, each with the same queue for everyone. Each has just one solution, and something to decide.

### Questions and challenges

- Questions are free, and a complaint costs only a seal, so a clue can never be lost.
- While the office is open, naming the secret partner for a noted habit that isn't fading brings the confession and no complaint, even if a partner in the papers has the habit too. Nobody confesses to a bond that they don't have. *Proved.*
- Any other challenge of a noted habit brings a complaint, which counts once however often it's repeated. Once a bond is uncovered, challenges of either half count for nothing. *Proved.*
- A complaint cites the partner on paper if they have the habit. If not, it cites the earlier bond for a fading habit, and is a denial for any other. Nobody denies their present partner. *Proved.*
- Each move, such as a question or a stamp, changes only its own part of the day. None loses a note, a confession or a complaint, and "Turn back the year" only reopens the office. *Proved.*
- An answer tells of the right habit or temper, and says "fading" just when the habit is.
- A swap is put down to a need, a quarrel or a kindred temper only when that's true, and to a whim just when it gained nothing in need or temper. *Proved.* The reason that's given names the right partners, and all that it says of either home is so.
- The Casebook has a note for every question that was asked, such as "no borrowed fear", and each earlier bond's name and habits. Its search finds all of those.

### The register, and "Take back"

- No witch or animal is registered twice. While the office is open, a pairing can be registered just when both halves are free, and it's on paper or uncovered. Nothing else gets in, and striking out removes only its own line. *Proved.*
- "Take back" undoes the last press that changed the register, whole and with the lines in their old order. Each use goes one press further, as far as the empty register that the day began with, and can't itself be taken back. *Proved.*
- The presses that count are Register, Strike out, Choose, "As on paper" and "Let the swaps stand". They can be taken back after a reload, from any tab, and after "Turn back the year".
- The button is at the desk and on the Scales. It doesn't ask first, and is disabled when there's nothing to take back. It stays in one place at any ticket or scroll, so the register always has a ruled line for each ticket.

### The Scales

- The Scales can be consulted while the office is open, and are put away if another tab closes it or starts a day. They give away nothing that the clerk hasn't found out, never recommend a pairing, and never give the most hearts possible.
- Tickets that uncovered bonds link together form a *circle*, and any other ticket is one by itself. No ticket is in two, and circles are in order of their lowest ticket.
- Every ticket is in a circle. A circle has all of its people's pairings that are on paper or uncovered, and no hidden bond, and none of its pairings leads out of it. *Proved.*
- Only "How is home?" narrows a forecast. Someone who hasn't been asked has 0 to 4 hearts with a partner, and 0 to 3 alone. Someone who has been asked has an exact figure alone, or with a partner who has been asked too. With one who hasn't, it's 2 to 4 if their need is met, and else 0 to 2. *Proved.*
- A circle's total and the day's run from the sum of the lows to the sum of the highs, for the register as it stands.
- The letters' hearts are within every forecast, and equal it once everyone has been asked. *Proved.*
- Choosing a pairing registers it and strikes out just the lines in its way. Its card first names just those who would be left alone. "As on paper" gives a circle just its pairs on paper, and "Let the swaps stand" just its uncovered bonds. Each is one move, and every other line stays. *Proved, but not that those lines keep their order.*

### Closing, and the year after

- The first closing always asks. It says that the seals will be final, and gives the forecast and how many bonds are hidden. A later closing asks only if someone will be alone. Both name those who will be, in the letters' order.
- The question goes away if another tab starts a day. It's asked again if that tab has left someone else out, or at the first closing, if anything that it said has changed.
- Everyone is in exactly one letter, with their registered partner or alone. The letters are in ticket order, by their writer, with a witch before an animal. *Proved.*
- Everyone has exactly the hearts that the Handbook gives for their need and temper. Nobody who's alone has all four, or more than they'd have with a partner who meets their need and doesn't grate. *Proved.*
- A letter tells of the right need, tempers and hearts, and each of the cast has their own sentence about living alone. Some are happier alone, so the best register may leave a pair out.
- The Sharp Eye is awarded just when every bond was uncovered, and the Light Touch just when at least one was and nobody complained. The Kind Heart is awarded just when the register reaches the report's "possible" figure. *Proved, but not that this figure is the most possible.*
- The seals and their citations are for the day as it stood at the first closing. *It's proved that no later move changes that.* After a later closing, the report says so and gives the present register's hearts, and the letters and "What did I miss?" follow the day as it now stands.
- "What would have been kindest?" is offered just when some register beats the present one. It takes the best that's fewest changes away, lists those changes, and gives the hearts of everyone who would fare differently. *Proved, but not the counting of changes.* That register reaches the "possible" figure, and a change that needs a hidden bond is marked.
- Starting a day clears everything, even if it's the same day. The calendar opens blank, so two stray presses of Enter, there or at the desk, lose nothing of a day that's under way.

### Saving, and tabs

- The browser saves only the day's number and the moves, so an old game's challenges are judged by today's rule. *It's proved that each move is played once, in order, from a clean start.*
- The days and the cast must never change, since that would change the queue under a saved game.
- In a game from before "Take back" existed, each line that was then stamped or struck out counts as one press.
- Tabs share one game. A tab never saves over play that it hasn't shown, so a press in one that has missed a save only brings it up to date.
- A save that can't be read gives a clean first day, and the first screen says so until play has been saved again. The unreadable text is then kept under `registry.unread`.
- If a save fails, play goes on, and a warning stays at the foot of the window, above any dialog, until the game on screen is the saved one. It can't be dismissed, presses go through it, and the page and the dialogs leave room for it.
- Unsaved moves are saved with the next move, even if the storage was cleared to make room. But if another tab has saved meanwhile, its game wins by this tab's next press at the latest. The unsaved moves then go, with any answer or challenge that's on screen, and saving goes on as usual.

### Type and colors

- All the text follows the browser's default size of type. With up to 24 pixels at 390 wide, and up to 20 at 320 wide, nothing scrolls sideways, no name or figure is cut off, and no ticket number overlaps a portrait.
- In forced colors, dark or light, the Scales draw in the system's colors. A pairing on paper is a solid line, an uncovered bond is dashed, and a registered one lies on a broad band.

## Known limits

- Stet's pages are experimental, and this one has been tried only in Chromium. It was measured in Liberation Serif, and a much wider font may not fit.
- With large type, the Scales' "Take back" can shift a little in a window that's about 2,800 pixels tall or more.
- "On to day 2" drops the finished day without asking, and no record of its seals is kept.
- A browser that's killed may lose the last minute of moves. If two tabs press at the same instant, only one press may count.
- A release from before "Take back" can't read a game in which the Scales or "Take back" have since been pressed. A tab that was left open on it says that it can't save, and needs a reload. If that release is loaded again, it starts afresh, and its first move replaces the game.

## How it's tested

- **Some things are tried in every case.** All 365 days are compared with a record of them, solved, and searched for their best register and their circles. Every answer, reason and letter is read for a few telltale words, so if you rewrite a line, choose its words again.
- **Random play is compared with plain models.** That covers the words on the Scales, the seals, "Take back", and two tabs whose storage fills and empties.
- **The rest is tried on examples,** including the one above. Six days are solved from only what's on the screen, and in a few scenes every control is pressed. Layout is measured from 320 to 1280 pixels wide.
- **The scripts in test/ look at what page tests can't:** large type, forced colors, reduced motion and the cards' tints.

No test judges how a drawing looks, or whether a greeting or a whim suits its speaker.

## The code

In site/src/, rules/ has the game's logic, with no vars or views. saving.stet keeps the game in the browser, and the compiler checks that every save goes through its one function. office.stet works out the day from that game. screens/ has the views, words/ has the writing, and art/ has the drawings. The styles are in site/styles/.

Each .tests file is named for its subject. The steps that they share are in screens/clerk.tests and rules/samples.tests. Spec functions and the tests' models restate the rules on purpose, so don't merge them with the code that they check.

The page uses Stet's look, icons, tabs, dialogs and data table. It leaves these parts:
- **The data table, on the Scales,** because a circle has at most eight pairings, with nothing to sort or search.
- **Toasts,** because every answer and stamp stays where it was made, and the warning of unsaved moves mustn't be dismissed or cover a button.
- **Tooltips,** because every button has its words on it.
- **The combobox,** because there are at most six suspects, whose habits have to be seen side by side.
- **Shortcuts,** because the arrow keys already move along the queue, and the other actions each belong to one applicant.
