// What "Take back" does, at the desk and on the Scales. Its place is in take_back_layout.tests.
import random
import test_tabs { BrowserTab, css, open_tab }
import ../rules/deal
import ../rules/samples { stamping, uncovering }
import ../words/names { pair_name }
import ./clerk {
  choose_day, close_leaving_some_alone, forecast_at_desk, forecast_on_scales, lines, open_after,
  open_as_on_paper, open_knowing_all, open_office, open_saved, register, tallies, uncover,
}

with test_tabs

const on_paper: List<Text> = [
  "Hester & Winifred", "Griselda & Russet", "Bryony & Tansy", "Dorcas & Quibble",
  "Isolde & Mudge", "Juniper & Zebedee",
]

test "presses are taken back one by one, and a line that was struck out gets its place again" {
  tab = open_office()
  expect tab.is_disabled("Take back")
  register(tab, ["Hester & Winifred", "Dorcas & Quibble", "Juniper & Zebedee"])
  tab.click("Strike out Hester & Winifred")

  tab.click("Take back")
  expect lines(tab) == ["Hester & Winifred", "Dorcas & Quibble", "Juniper & Zebedee"]
  expect forecast_at_desk(tab) == "0 to 42 hearts"
  tab.click("Take back")
  expect lines(tab) == ["Hester & Winifred", "Dorcas & Quibble"]
  tab.click("Take back")
  expect lines(tab) == ["Hester & Winifred"]
  tab.click("Take back")
  expect lines(tab) == []
    and forecast_at_desk(tab) == "0 to 36 hearts"
    and tab.is_disabled("Take back")
}

test "what has been taken back never comes back" {
  tab = open_office()
  register(tab, ["Hester & Winifred", "Dorcas & Quibble"])
  tab.click("Take back")
  register(tab, ["Juniper & Zebedee"])

  tab.click("Take back")
  expect lines(tab) == ["Hester & Winifred"]
  tab.click("Take back")
  expect lines(tab) == [] and tab.is_disabled("Take back")
}

test "a choice is taken back whole, and the Scales stay open" {
  tab = open_knowing_all(1)
  tab.click("Scales")
  before = tab.texts(css(".scales"))
  tab.click("Choose Bryony & Winifred")
  expect forecast_on_scales(tab) == "23 hearts"

  tab.click(css(".scales .take-back"))
  expect lines(tab) == on_paper
  expect forecast_on_scales(tab) == "24 hearts" and tab.texts(css(".scales")) == before
}

test "presses on the Scales are taken back at the desk after a reload, but for one that did nothing" {
  tab = open_knowing_all(1)
  tab.click("Scales")
  for (tickets, hearts) in [("2 and 5", 30), ("2 and 5", 30), ("1 and 3", 26)] {
    tab.click("Let the swaps stand: Tickets {tickets}")
    expect forecast_on_scales(tab) == "{hearts} hearts"
  }

  tab.reload()
  for hearts in [30, 24] {
    tab.click("Take back")
    expect forecast_at_desk(tab) == "{hearts} hearts"
  }

  tab.click("Take back")
  expect lines(tab) == on_paper[..5]
}

test "one tab takes back another's press, and starting a day leaves nothing to take back" {
  (first, second) = (open_office(), open_office())
  register(first, ["Hester & Winifred"])
  register(second, ["Dorcas & Quibble"])
  first.click("Take back")
  expect lines(first) == ["Hester & Winifred"] and lines(second) == ["Hester & Winifred"]

  choose_day(second, each(1, 2))
  expect first.is_disabled("Take back") and second.is_disabled("Take back")
}

test "notes and confessions stay, though they came after the press that's taken back" {
  tab = open_office()
  tab.click("Register Hester & Winifred")
  uncover(tab, "Winifred", "Bryony")
  tab.click("Take back")
  expect lines(tab) == [] and tab.is_visible("Register Bryony & Winifred")
  expect tab.texts(css(".asked .note")) == ["craves pickles"] and tallies(tab) == ["1 of 4", "0"]
}

test "a press from before the closing can be taken back, and the seals stay as they were" {
  tab = open_after(1, stamping(deal.deal(1).queue()) + [:close])
  seals = tab.texts(css(".seals li"))
  expect seals.size == 3 and not tab.is_visible("Take back")
  tab.click("Turn back the year")
  tab.click("Take back")
  expect lines(tab) == on_paper[..5]

  close_leaving_some_alone(tab)
  expect tab.texts(css(".seals li")) == seals and tab.count(css(".letter")) == 7
}

test "nobody is left alone without a question, though another tab takes their line back meanwhile" {
  (first, second) = (open_as_on_paper(1), open_tab("/"))
  first.click("Close the office")
  second.click("Take back")
  first.click("Close it")
  expect first.has_text(css("dialog"), "alone: Juniper, Zebedee.")
}

// The release before "Take back" saved these moves. The last three were one press on the Scales.
test "in a game that was saved earlier, each line that was stamped or struck out is one press" {
  clues = [
    ("hare", "manner", "hester"), ("griselda", "appetite", "toad"), ("bryony", "manner", "goose"),
    ("isolde", "manner", "fox"),
  ].flat_map(((who, topic, suspect)) => [
    "\{\"ask\":[\"{who}\",\{\"habit\":\"{topic}\"\}]\}",
    "\{\"challenge\":\{\"who\":\"{who}\",\"topic\":\"{topic}\",\"suspect\":\"{suspect}\"\}\}",
  ])

  homes = "hester griselda bryony toad goat dorcas fox isolde juniper goose hare rat".words()
    .list()
    .map(who => "\{\"ask\":[\"{who}\",\"home\"]\}")

  changes: List<Text> = [
    `{"stamp":{"witch":"hester","animal":"goose"}}`,
    `{"stamp":{"witch":"griselda","animal":"fox"}}`,
    `{"stamp":{"witch":"bryony","animal":"hare"}}`,
    `{"stamp":{"witch":"dorcas","animal":"rat"}}`,
    `{"stamp":{"witch":"isolde","animal":"toad"}}`,
    `{"stamp":{"witch":"juniper","animal":"goat"}}`,
    `{"strike":{"witch":"hester","animal":"goose"}}`,
    `{"strike":{"witch":"bryony","animal":"hare"}}`,
    `{"stamp":{"witch":"bryony","animal":"goose"}}`,
  ]

  tab = open_saved(`{"number":1,"moves":[` + (clues + homes + changes).join(",") + `],"starts":1}`)
  spared = [on_paper[1]] + on_paper[3..]
  expect lines(tab) == spared + ["Bryony & Winifred (new)"] and forecast_at_desk(tab) == "23 hearts"
  tab.click("Take back")
  expect lines(tab) == spared and forecast_at_desk(tab) == "20 hearts"
  tab.click("Take back")
  tab.click("Take back")
  expect lines(tab) == on_paper and forecast_at_desk(tab) == "24 hearts"
}

// The buttons in this part of the page that register a pair at the desk, or bear on `pair`.
fn buttons_in(tab: BrowserTab, place: Str, pair: Str) -> List<Text> {
  circle = ".circle:has(.option[aria-label='{pair}'])"
  selectors: List<Text> = [
    ".pairing:not(.new) button",
    "[aria-label='Strike out {pair}']",
    "[aria-label='Choose {pair}']",
    "{circle} [aria-label^='As on paper']",
    "{circle} [aria-label^='Let the swaps stand']",
  ]

  selectors.map(it => css("{place} {it}")).filter(button => tab.count(button) == 1)
}

// The model is a clerk who writes down the register, and its forecast, before each change.
test "whatever two tabs press, Take back retraces what the register showed, back to empty" {
  set_time_limit(120s)
  number = each(1, 6)
  day = deal.deal(number)
  tabs = [open_after(number, uncovering(day, day.secrets()[1..])), open_tab("/")]
  tabs[1].click("Scales")
  pairs = day.pairings().map(pair_name)
  places = [".decisions", ".scales"]
  var rng = random.new(number), remembered = List<(List<Text>, Text)>()

  for step in 0..60 {
    at = rng.below(2)
    (tab, other) = (tabs[at], tabs[1 - at])
    take_back = css("{places[at]} .take-back")
    before = (lines(tab), forecast_at_desk(tab))
    expect tab.is_disabled(take_back) == remembered.is_empty()
    if step % 10 == 0 { tabs[0].reload() }

    if step >= 40 or rng.below(4) == 0 {
      wanted = remembered.pop() else continue
      tab.click(take_back)
      expect (lines(tab), forecast_at_desk(tab)) == wanted and lines(other) == wanted.0
    } else {
      if at == 0 { tab.click("Next, please!") }
      buttons = buttons_in(tab, places[at], pairs[rng.below(pairs.size)])
      if buttons.is_empty() { continue }
      tab.click(buttons[rng.below(buttons.size)])
      if lines(tab) != before.0 { remembered.push(before) }
    }

    written = lines(tab).join(" ")
    people = written.words().list().filter(word => word != "&" and word != "(new)")
    expect Set.of(people).size == people.size
  }

  expect remembered.is_empty() and lines(tabs[0]) == []
}
