import test_tabs { BrowserTab, css, open_tab }
import ../rules/cast { Pair }
import ../rules/deal
import ../rules/samples { asking_about_home, stamping, uncovering }
import ./clerk {
  accuse, choose_day, close_leaving_some_alone, forecast_on_scales, lines, open_after,
  open_knowing_all, open_office,
}

with test_tabs

fn shares(tab: BrowserTab, pair: Str) -> List<Text> {
  tab.texts(css(".option[aria-label='{pair}'] .share"))
}

// Presses a button at the desk, and comes back to the Scales.
fn press_at_the_desk(tab: BrowserTab, button: Str) {
  tab.click("Put them away")
  tab.click(button)
  tab.click("Scales")
}

test "the forecasts narrow as each half is asked about home" {
  tab = open_office()
  tab.click("Scales")
  expect tab.texts(css(".circle h3")) == List.filled_by(6, at => "Ticket {at + 1}")
  expect forecast_on_scales(tab) == "0 to 36 hearts"

  press_at_the_desk(tab, "Register Hester & Winifred")
  expect forecast_on_scales(tab) == "0 to 38 hearts"

  press_at_the_desk(tab, "Hester: How is home?")
  expect shares(tab, "Hester & Winifred") == ["Hester 0 to 2", "Winifred 0 to 4"]
  expect tab.texts(css(".seat"))[..3]
    == ["Hester if alone: 2", "Winifred if alone: 0 to 3", "Griselda is alone: 0 to 3"]
  expect forecast_on_scales(tab) == "0 to 36 hearts"

  press_at_the_desk(tab, "Winifred: How is home?")
  expect shares(tab, "Hester & Winifred") == ["Hester 1", "Winifred 1"]
  expect tab.texts(css(".seat"))[..2] == ["Hester if alone: 2", "Winifred if alone: 2"]
  expect tab.texts(css(".total"))[..2] == ["2 hearts", "0 to 6 hearts"]
  expect forecast_on_scales(tab) == "2 to 32 hearts"
}

const griselda_and_mudge = Pair { witch: :griselda, animal: :toad }

fn open_with_one_bond() -> BrowserTab {
  moves = stamping([Pair { witch: :dorcas, animal: :rat }])
    + uncovering(deal.deal(1), [griselda_and_mudge])
    + asking_about_home([:griselda, :fox, :isolde, :toad])

  tab = open_after(1, moves)
  tab.click("Scales")
  tab
}

test "an uncovered bond joins two tickets, and the bond that's still hidden isn't drawn" {
  tab = open_with_one_bond()
  expect tab.texts(css(".circle h3"))
    == ["Ticket 1", "Tickets 2 and 5", "Ticket 3", "Ticket 4", "Ticket 6"]
  expect tab.texts(css("[aria-label='Tickets 2 and 5'] .option p:is(.kind, .share)")) == [
    "On paper, ticket 2", "Griselda 3", "Russet 1", "On paper, ticket 5", "Isolde 0", "Mudge 2",
    "Uncovered bond", "Griselda 3", "Mudge 3",
  ]

  expect tab.count(css(".ring .on-paper")) == 6 and tab.count(css(".ring .uncovered")) == 1
  expect tab.count(css("[data-pair='Griselda & Mudge'] .uncovered")) == 1
  expect tab.count(css(".ring .registered")) == 1
  expect tab.count(css("[data-pair='Dorcas & Quibble'] .registered")) == 1
  expect tab.texts(css(".seat:not(.alone) b")) == ["Dorcas", "Quibble"]
}

test "the Scales are put away when another tab closes the office, or starts a day" {
  (first, second) = (open_with_one_bond(), open_tab("/"))
  expect first.count(css(".scales")) == 1
  if each(true, false) {
    close_leaving_some_alone(second)
    expect not first.is_visible("Scales") and first.count(css(".scales")) == 0
    second.click("Turn back the year")
  } else {
    choose_day(second, 1)
  }

  expect first.is_visible("Scales") and first.count(css(".scales")) == 0
}

test "a circle can be set as on paper, or to just the swaps that have been uncovered" {
  tab = open_with_one_bond()
  expect tab.count(css(".presets")) == 1 and not tab.is_visible("Choose Isolde & Russet")
  tab.click("As on paper: Tickets 2 and 5")
  expect tab.texts(css(".total"))[1] == "6 hearts"
  expect lines(tab) == ["Dorcas & Quibble", "Griselda & Russet", "Isolde & Mudge"]

  tab.click("Let the swaps stand: Tickets 2 and 5")
  expect tab.texts(css(".total"))[1] == "8 hearts"
  expect lines(tab) == ["Dorcas & Quibble", "Griselda & Mudge (new)"]
  expect tab.texts(css("[aria-label='Tickets 2 and 5'] .alone b")) == ["Russet", "Isolde"]

  tab.click("Put them away")
  accuse(tab, "Isolde", :fear, "Russet")
  tab.click("Scales")
  expect tab.is_visible("Choose Isolde & Russet")
  tab.click("Let the swaps stand: Tickets 2 and 5")
  expect tab.texts(css(".total"))[1] == "12 hearts"
  expect lines(tab) == ["Dorcas & Quibble", "Griselda & Mudge (new)", "Isolde & Russet (new)"]
}

test "choosing a pairing strikes out the lines in its way, and the letters are as forecast" {
  tab = open_knowing_all(1)
  tab.click("Scales")
  expect forecast_on_scales(tab) == "24 hearts"
  expect tab.texts(css("[aria-label='Bryony & Winifred'].option .cost"))
    == ["Would leave Hester and Tansy alone."]

  tab.click("Choose Bryony & Winifred")
  expect lines(tab) == [
    "Griselda & Russet",
    "Dorcas & Quibble",
    "Isolde & Mudge",
    "Juniper & Zebedee",
    "Bryony & Winifred (new)",
  ]
  expect forecast_on_scales(tab) == "23 hearts"
  tab.reload()
  tab.click("Scales")
  expect forecast_on_scales(tab) == "23 hearts"

  forecasts = tab.texts(css(".option:has(.stamp) .share, .seat.alone"))
    .map(words => words.replace(" is alone:", "").replace(" ", ": ") + " of 4 hearts")
  tab.click("Put them away")
  close_leaving_some_alone(tab)
  expect tab.count(css(".heart.full")) == 23
  expect tab.texts(css("figcaption")).sorted() == forecasts.sorted()
}

test "a registered pairing can be struck out on the Scales" {
  tab = open_knowing_all(1)
  tab.click("Scales")
  tab.click(css(".scales [aria-label='Strike out Hester & Winifred']"))
  expect lines(tab).size == 5 and forecast_on_scales(tab) == "26 hearts"
  expect tab.texts(css("[aria-label='Tickets 1 and 3'] .cost"))
    == ["", "Would leave Bryony alone.", "Would leave Tansy alone."]
}

test "two tabs take turns on the Scales, and each sees the other's press whole" {
  (first, second) = (open_knowing_all(1), open_tab("/"))
  first.click("Scales")
  second.click("Scales")
  always(() => lines(second).size == 6, () => first.click("Let the swaps stand: Tickets 2 and 5"))
  second.click("Choose Hester & Tansy")
  first.click("Choose Griselda & Russet")

  wanted: List<Text> = [
    "Dorcas & Quibble",
    "Juniper & Zebedee",
    "Hester & Tansy (new)",
    "Griselda & Russet",
  ]
  expect lines(first) == wanted and lines(second) == wanted
}

test "Scales that are out redraw their circles when another tab uncovers a bond" {
  (first, second) = (open_with_one_bond(), open_tab("/"))
  accuse(second, "Winifred", :appetite, "Bryony")
  accuse(second, "Isolde", :fear, "Russet")
  second.click("Scales")
  expect first.texts(css(".circle h3"))
    == ["Tickets 1 and 3", "Tickets 2 and 5", "Ticket 4", "Ticket 6"]
  expect first.texts(css(".scales")) == second.texts(css(".scales"))
}

test "a press in a tab that has missed a save does none of its work, and the next does all" {
  (first, second) = (open_knowing_all(1), open_tab("/"))
  first.click("Scales")
  before = first.stored(:local, "registry")
  second.click("Strike out Isolde & Mudge")
  elsewhere = second.stored(:local, "registry")
  second.close()
  first.store(:local, "registry", before)
  first.store(:local, "registry", elsewhere, is_heard: false)

  first.click("Let the swaps stand: Tickets 2 and 5")
  expect first.stored(:local, "registry") == elsewhere and lines(first).size == 5
  first.click("Let the swaps stand: Tickets 2 and 5")
  expect lines(first)[4..] == ["Griselda & Mudge (new)", "Isolde & Russet (new)"]
}
