import test_tabs { BrowserTab, css, open_tab }
import ../rules/deal
import ../rules/samples { stamping }
import ./clerk { call, choose_day, open_after, open_office, open_saved, tallies, uncover }

with test_tabs

const on_paper: List<Text> = [
  "Hester & Winifred", "Griselda & Russet", "Bryony & Tansy", "Dorcas & Quibble",
  "Isolde & Mudge", "Juniper & Zebedee",
]

fn lines(tab: BrowserTab) -> List<Text> { tab.texts(css(".book .entry")) }

fn forecast(tab: BrowserTab) -> Text { tab.texts(css(".book .forecast b")).join("") }

fn register(tab: BrowserTab, pairs: [Str]) {
  for pair in pairs {
    call(tab, pair)
    tab.click("Register {pair}")
  }
}

test "presses are taken back one by one, and a line that was struck out gets its place again" {
  tab = open_office()
  expect tab.is_disabled("Take back")
  register(tab, ["Hester & Winifred", "Dorcas & Quibble", "Juniper & Zebedee"])
  tab.click("Strike out Hester & Winifred")

  tab.click("Take back")
  expect lines(tab) == ["Hester & Winifred", "Dorcas & Quibble", "Juniper & Zebedee"]
  expect forecast(tab) == "0 to 42 hearts"
  tab.click("Take back")
  expect lines(tab) == ["Hester & Winifred", "Dorcas & Quibble"]
  tab.click("Take back")
  expect lines(tab) == ["Hester & Winifred"]
  tab.click("Take back")
  expect lines(tab) == [] and forecast(tab) == "0 to 36 hearts" and tab.is_disabled("Take back")
}

test "what has been taken back never comes back" {
  tab = open_office()
  register(tab, ["Hester & Winifred", "Dorcas & Quibble"])
  tab.click("Take back")
  register(tab, ["Juniper & Zebedee"])

  tab.click("Take back")
  expect lines(tab) == ["Hester & Winifred"]
  tab.click("Take back")
  expect lines(tab) == [] and tab.is_disabled("Take back")
}

test "one tab takes back another's press, and starting a day leaves nothing to take back" {
  (first, second) = (open_office(), open_office())
  register(first, ["Hester & Winifred"])
  register(second, ["Dorcas & Quibble"])
  first.click("Take back")
  expect lines(first) == ["Hester & Winifred"] and lines(second) == ["Hester & Winifred"]

  choose_day(second, each(1, 2))
  expect first.is_disabled("Take back") and second.is_disabled("Take back")
}

test "notes and confessions stay, though they came after the press that's taken back" {
  tab = open_office()
  tab.click("Register Hester & Winifred")
  uncover(tab, "Winifred", "Bryony")
  tab.click("Take back")
  expect lines(tab) == [] and tab.is_visible("Register Bryony & Winifred")
  expect tab.texts(css(".asked .note")) == ["craves pickles"] and tallies(tab) == ["1 of 4", "0"]
}

test "a press from before the closing can be taken back, and the seals stay as they were" {
  tab = open_after(1, stamping(deal.deal(1).queue()) + [:close])
  seals = tab.texts(css(".seals li"))
  expect seals.size == 3 and not tab.is_visible("Take back")
  tab.click("Turn back the year")
  tab.click("Take back")
  expect lines(tab) == on_paper[..5]

  tab.click("Close the office")
  tab.click("Leave them alone")
  expect tab.texts(css(".seals li")) == seals and tab.count(css(".letter")) == 7
}

test "nobody is left alone without a warning, though another tab takes their line back meanwhile" {
  (first, second) = (open_after(1, stamping(deal.deal(1).queue())), open_tab("/"))
  first.click("Close the office")
  second.click("Take back")
  first.click("Close it")
  expect first.has_text(css("dialog"), "alone: Juniper, Zebedee.")
}

// The release before "Take back" saved these moves. The last three were one press on the Scales.
test "in a game that was saved earlier, each line that was stamped or struck out is one press" {
  clues = [
    ("hare", "manner", "hester"), ("griselda", "appetite", "toad"), ("bryony", "manner", "goose"),
    ("isolde", "manner", "fox"),
  ].flat_map(((who, topic, suspect)) => [
    "\{\"ask\":[\"{who}\",\{\"habit\":\"{topic}\"\}]\}",
    "\{\"challenge\":\{\"who\":\"{who}\",\"topic\":\"{topic}\",\"suspect\":\"{suspect}\"\}\}",
  ])

  homes = "hester griselda bryony toad goat dorcas fox isolde juniper goose hare rat".words()
    .list()
    .map(who => "\{\"ask\":[\"{who}\",\"home\"]\}")

  changes: List<Text> = [
    `{"stamp":{"witch":"hester","animal":"goose"}}`,
    `{"stamp":{"witch":"griselda","animal":"fox"}}`,
    `{"stamp":{"witch":"bryony","animal":"hare"}}`,
    `{"stamp":{"witch":"dorcas","animal":"rat"}}`,
    `{"stamp":{"witch":"isolde","animal":"toad"}}`,
    `{"stamp":{"witch":"juniper","animal":"goat"}}`,
    `{"strike":{"witch":"hester","animal":"goose"}}`,
    `{"strike":{"witch":"bryony","animal":"hare"}}`,
    `{"stamp":{"witch":"bryony","animal":"goose"}}`,
  ]

  tab = open_saved(`{"number":1,"moves":[` + (clues + homes + changes).join(",") + `],"starts":1}`)
  spared = [on_paper[1]] + on_paper[3..]
  expect lines(tab) == spared + ["Bryony & Winifred (new)"] and forecast(tab) == "23 hearts"
  tab.click("Take back")
  expect lines(tab) == spared and forecast(tab) == "20 hearts"
  tab.click("Take back")
  tab.click("Take back")
  expect lines(tab) == on_paper and forecast(tab) == "24 hearts"
}
