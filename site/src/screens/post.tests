import test_tabs { BrowserTab, css }
import ./clerk {
  accuse, choose_day, close_leaving_some_alone, lines, open_office, register, tallies, uncover,
}

with test_tabs

fn letter_from(tab: BrowserTab, writer: Str) -> Text {
  tab.texts(css("[aria-label='Letter from {writer}']")).join("")
}

fn hearts(tab: BrowserTab) -> List<Text> {
  tab.texts(css("figcaption")).map(caption => caption.replace(" of 4 hearts", ""))
}

// The best register of the first day needs only these two of its four secrets.
fn enter_the_best_register(tab: BrowserTab) {
  accuse(tab, "Mudge", :appetite, "Griselda")
  accuse(tab, "Isolde", :fear, "Russet")
  tab.click("Register Isolde & Russet")
  tab.click("Register Griselda & Mudge")
  register(tab, ["Bryony & Tansy", "Dorcas & Quibble", "Juniper & Zebedee"])
}

// This stops short of closing the office.
fn play_a_perfect_day(tab: BrowserTab) {
  accuse(tab, "Winifred", :appetite, "Bryony")
  accuse(tab, "Tansy", :manner, "Hester")
  enter_the_best_register(tab)
}

const perfect_citations: List<Text> = [
  "You found 4 of 4 secret bonds.",
  "Nobody complained about you.",
  "32 hearts, of a possible 32.",
]

test "a perfect day earns all three seals" {
  tab = open_office()
  play_a_perfect_day(tab)

  // Hester and Winifred have a heart each together, and two each apart.
  tab.click("Close the office")
  expect tab.has_text(css("dialog"), "alone: Hester, Winifred.")
  tab.click("Leave them alone")

  expect hearts(tab) == [
    "Hester: 2", "Winifred: 2", "Griselda: 3", "Mudge: 3", "Bryony: 4", "Tansy: 4", "Dorcas: 1",
    "Quibble: 3", "Isolde: 4", "Russet: 2", "Juniper: 3", "Zebedee: 1",
  ]
  expect tab.count(css(".heart.full")) == 32
  expect tab.texts(css(".seals p")) == perfect_citations
  expect tab.count(css(".earned")) == 3 and tab.count(css(".missed")) == 0
  expect letter_from(tab, "Griselda").contains("Mudge brings mushrooms")
  expect letter_from(tab, "Griselda").contains("P.S. from Mudge: There is mud here")
  expect tab.attribute(css(".letter [data-who=griselda]"), "data-manner") == "blinks"
  expect letter_from(tab, "Winifred").contains("I have seized the village pond")
}

test "a clerk who stamps whatever the papers say learns of the swaps by post" {
  tab = open_office()
  accuse(tab, "Hester", :appetite, "Russet")
  register(tab, tab.texts(css(".ticket-names")).map(pair => pair[..]))
  tab.click("Close the office")
  tab.click("Close it")

  expect tab.count(css(".letter")) == 6 and tab.count(css(".earned")) == 0
  expect tab.texts(css(".seals p"))
    == ["You found 0 of 4 secret bonds.", "You drew 1 complaint.", "24 hearts, of a possible 32."]
  expect letter_from(tab, "Isolde").contains("I was really bonded to Russet that day")
  expect tab.attribute(css(".letter [data-who=isolde]"), "data-mood") == "glum"
  expect tab.attribute(css(".letter [data-who=hare]"), "data-mood") == "glad"

  tab.click("What did I miss?")
  expect tab.texts(css(".missed li")) == [
    "Hester & Tansy: Tansy arches a brow, and could only have had that from Hester.",
    "Griselda & Mudge: Griselda craves moths, and could only have had that from Mudge.",
    "Bryony & Winifred: Bryony puffs up, and could only have had that from Winifred.",
    "Isolde & Russet: Isolde cocks the head and dreads hounds, and could only have had that from Russet.",
  ]
}

test "closing early can be called off, or taken back" {
  tab = open_office()
  tab.click("Register Hester & Winifred")
  tab.click("Close the office")
  tab.click("Not yet")
  expect tab.count(css(".letter")) == 0

  close_leaving_some_alone(tab)
  expect tab.count(css(".letter")) == 11

  tab.click("Turn back the year")
  expect lines(tab) == ["Hester & Winifred"]
}

test "turning back the year keeps the notes, the confessions and the complaints" {
  tab = open_office()
  accuse(tab, "Hester", :appetite, "Russet")
  uncover(tab, "Winifred", "Bryony")
  close_leaving_some_alone(tab)

  tab.click("Turn back the year")
  expect tallies(tab) == ["1 of 4", "1"]
  expect tab.texts(css(".asked .note")) == ["craves raw eggs (fading)", "craves pickles"]
}

test "a letter is shown whole, from a pair or from someone alone" {
  tab = open_office()
  register(tab, ["Isolde & Mudge"])
  close_leaving_some_alone(tab)

  expect tab.texts(css("[aria-label='Letter from Isolde'] p")) == [
    "Dear Clerk,",
    "I can tell you now that I was really bonded to Russet that day. You never spotted it, so I went home with Mudge.",
    "Mudge never notices me go. I’ve been round the mill wheel four times. Neither of us likes to say what’s wrong, so we’ve both been quietly hurt since spring.",
    "Yours wretchedly, Isolde",
    "P.S. from Mudge: There is mud here up to my eyes. I have not been dry once. Things could be worse.",
  ]

  expect tab.texts(css("[aria-label='Letter from Quibble'] p")) == [
    "Dear Clerk,",
    "You left me out of your book, so I said goodbye to Dorcas and went home alone.",
    "No hearth, chief. It’s back to the drain for me. I think of something funny, and turn round, and there’s nobody there.",
    "Yours wretchedly, Quibble",
  ]
}

test "the letters are in ticket order, and no two say the same of living alone" {
  tab = open_office()
  close_leaving_some_alone(tab)
  expect tab.texts(css(".signature b")) == [
    "Hester", "Winifred", "Griselda", "Russet", "Bryony", "Tansy", "Dorcas", "Quibble", "Isolde",
    "Mudge", "Juniper", "Zebedee",
  ]

  // A letter's third paragraph ends with its sentence about living alone.
  sentences =
    tab.texts(css(".opening + p")).map(words => "{words.split_text(". ").list().last() else ""}")
  expect Set.of(sentences).size == 12

  // A new pair's letter goes by the witch's ticket, and Russet now writes after it.
  tab.click("Turn back the year")
  accuse(tab, "Mudge", :appetite, "Griselda")
  tab.click("Register Griselda & Mudge")
  close_leaving_some_alone(tab)
  expect tab.texts(css(".signature b"))[..5]
    == ["Hester", "Winifred", "Griselda", "Russet", "Bryony"]
}

test "each seal says whether it was awarded, and why" {
  tab = open_office()
  close_leaving_some_alone(tab)
  expect tab.texts(css(".seals p"))[1] == "Nobody complained, but you challenged nobody."

  choose_day(tab, 1)
  uncover(tab, "Winifred", "Bryony")
  close_leaving_some_alone(tab)
  expect tab.texts(css(".seals h3"))
    == ["The Sharp Eye withheld", "The Light Touch awarded", "The Kind Heart withheld"]
  expect tab.texts(css(".seals p"))[..2]
    == ["You found 1 of 4 secret bonds.", "Nobody complained about you."]

  tab.click("What did I miss?")
  expect tab.texts(css(".missed b")) == ["Hester & Tansy:", "Griselda & Mudge:", "Isolde & Russet:"]
}

// This is the example in README.md.
test "one bond that's found and registered earns the Light Touch alone" {
  tab = open_office()
  uncover(tab, "Winifred", "Bryony")
  expect tab.texts(css(".asked .note")) == ["craves pickles"]
  tab.click("Register Bryony & Winifred")
  close_leaving_some_alone(tab)

  expect tab.count(css(".letter")) == 11
  expect tab.texts(css(".seals p")) == [
    "You found 1 of 4 secret bonds.",
    "Nobody complained about you.",
    "20 hearts, of a possible 32.",
  ]
  expect tab.texts(css(".seals h3"))
    == ["The Sharp Eye withheld", "The Light Touch awarded", "The Kind Heart withheld"]
}

test "the best register earns the Kind Heart, whatever was missed and whoever complained" {
  tab = open_office()
  expect accuse(tab, "Hester", :appetite, "Tansy")[0] == "Hester lodges a complaint"
  enter_the_best_register(tab)
  close_leaving_some_alone(tab)

  expect tab.texts(css(".seals h3"))
    == ["The Sharp Eye withheld", "The Light Touch withheld", "The Kind Heart awarded"]
  expect tab.texts(css(".seals p"))
    == ["You found 2 of 4 secret bonds.", "You drew 1 complaint.", "32 hearts, of a possible 32."]
}

test "reading the answers and turning back the year earns no seal, but starting over may" {
  tab = open_office()
  close_leaving_some_alone(tab)
  tab.click("Turn back the year")
  play_a_perfect_day(tab)
  close_leaving_some_alone(tab)
  if each(false, true) { tab.reload() }

  expect tab.count(css(".earned")) == 0
  expect tab.texts(css(".seals p")) == [
    "You found 0 of 4 secret bonds.",
    "Nobody complained, but you challenged nobody.",
    "17 hearts, of a possible 32.",
  ]
  expect tab.texts(css(".revised")) == [
    "These seals are from the first closing. The register now brings 32 hearts, of a possible 32.",
  ]
  expect letter_from(tab, "Griselda").contains("P.S. from Mudge") and tab.count(css(".missed")) == 0

  choose_day(tab, 1)
  play_a_perfect_day(tab)
  close_leaving_some_alone(tab)
  expect tab.count(css(".earned")) == 3 and tab.count(css(".revised")) == 0
}

test "trying things out after turning back the year costs no seal" {
  tab = open_office()
  play_a_perfect_day(tab)
  close_leaving_some_alone(tab)
  tab.click("Turn back the year")
  tab.click("Strike out Juniper & Zebedee")
  expect accuse(tab, "Quibble", :manner, "Hester")[0] == "Quibble lodges a complaint"
  close_leaving_some_alone(tab)

  expect tab.count(css(".earned")) == 3 and tab.texts(css(".seals p")) == perfect_citations
  expect tab.texts(css(".revised")) == [
    "These seals are from the first closing. The register now brings 31 hearts, of a possible 32.",
  ]
  expect letter_from(tab, each("Juniper", "Zebedee")).contains("and went home alone")
}
