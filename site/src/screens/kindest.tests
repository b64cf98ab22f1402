// "What would have been kindest?", as the report shows it.
import test_tabs { BrowserTab, css }
import ../rules/deal
import ./clerk { accuse, choose_day, close_leaving_some_alone, open_as_on_paper }

with test_tabs

const offer = "What would have been kindest?"

fn close_as_on_paper(number: deal.DayNumber) -> BrowserTab {
  tab = open_as_on_paper(number)
  tab.click("Close the office")
  tab.click("Close it")
  tab
}

fn changes(tab: BrowserTab) -> List<Text> {
  tab.click(offer)
  tab.texts(css(".changes li")).map(it => it.replace("(a bond that’s still hidden)", "hidden"))
}

test "the report lists the changes, and the hearts of just those who would fare differently" {
  tab = close_as_on_paper(1)
  if each(false, true) { tab.reload() }
  expect changes(tab) == [
    "Strike out Hester & Winifred", "Strike out Griselda & Russet", "Strike out Isolde & Mudge",
    "Add Griselda & Mudge hidden", "Add Isolde & Russet hidden",
  ]
  expect tab.texts(css(".differences li")) == [
    "Hester would go from 1 to 2", "Winifred would go from 1 to 2", "Russet would go from 1 to 2",
    "Isolde would go from 0 to 4", "Mudge would go from 2 to 3",
  ]
}

test "the advice follows the present register, and goes once that's the best" {
  tab = close_as_on_paper(1)
  tab.click("Turn back the year")
  accuse(tab, "Mudge", :appetite, "Griselda")
  tab.click("Close the office")
  expect changes(tab)[3..] == ["Add Griselda & Mudge", "Add Isolde & Russet hidden"]

  tab.click("Turn back the year")
  accuse(tab, "Isolde", :fear, "Russet")
  tab.click("Scales")
  tab.click("Let the swaps stand: Tickets 2 and 5")
  tab.click(css(".scales [aria-label='Strike out Hester & Winifred']"))
  tab.click("Put them away")
  tab.click("Close the office")
  expect tab.texts(css("dialog p"))
    == ["These aren’t in the register, and will each spend the year alone: Hester, Winifred."]

  tab.click("Leave them alone")
  expect tab.texts(css(".seals p"))[2] == "24 hearts, of a possible 32."
  expect tab.has_text(css(".revised"), "now brings 32 hearts") and not tab.is_visible(offer)
}

// On day 4, Keziah and Winifred have two hearts each, together or alone.
test "of two best registers, the advice takes the nearer" {
  tab = close_as_on_paper(4)
  expect tab.texts(css(".seals p"))[2] == "36 hearts, of a possible 39."
  expect changes(tab) == [
    "Strike out Lavinia & Zebedee", "Strike out Isolde & Parson", "Strike out Griselda & Russet",
    "Add Lavinia & Parson hidden", "Add Isolde & Zebedee hidden",
  ]

  choose_day(tab, 4)
  close_leaving_some_alone(tab)
  expect tab.texts(css(".seals p"))[2] == "22 hearts, of a possible 39."
  expect changes(tab) == [
    "Add Hester & Umbrella", "Add Cordelia & Tansy", "Add Dorcas & Mudge",
    "Add Lavinia & Parson hidden", "Add Isolde & Zebedee hidden",
  ]
}
