import json
import test_tabs { BrowserTab, css, open_tab }
import ../rules/cast { Pair }
import ../rules/deal
import ../rules/samples { asking_about_home, stamping, uncovering }
import ../saving { Saved }
import ./clerk {
  choose_day, close_leaving_some_alone, forecast_at_desk, lines, miss_a_save, open_after,
  open_as_on_paper, open_office, open_saved, register, uncover,
}

with test_tabs

fn closing_question(tab: BrowserTab) -> Text { tab.texts(css("dialog p")).join("") }

const finality = "The seals will be final, even if you turn back the year."

test "the first closing asks even with a full register, and declining changes nothing" {
  tab = open_as_on_paper(1)
  (saved, screen) = (tab.stored(:local, "registry"), tab.screen())
  tab.click("Close the office")
  expect closing_question(tab)
    == "{finality} The forecast is 0 to 48 hearts, and 4 bonds are still hidden."
  tab.click("Not yet")
  expect tab.stored(:local, "registry") == saved and tab.screen() == screen

  tab.click("Close the office")
  tab.click("Close it")
  expect tab.texts(css(".seals p"))[2] == "24 hearts, of a possible 32."
}

test "the first closing counts the hidden bonds, and names anyone who'll be alone" {
  day = deal.deal(1)
  (found, hidden) = each((3, "1 bond is"), (4, "no bonds are"))
  research = asking_about_home(day.applicants.keys()) + uncovering(day, day.secrets()[..found])
  tab = open_after(1, research + stamping(day.queue()[1..]))
  tab.click("Close the office")
  expect closing_question(tab)
    == "{finality} The forecast is 26 hearts, and {hidden} still hidden. These aren’t in the register, and will each spend the year alone: Hester, Winifred."
}

test "those who'll be alone are named in ticket order, with a witch before an animal" {
  day = deal.deal(1)
  lines = [
    Pair { witch: :griselda, animal: :toad },
    Pair { witch: :dorcas, animal: :rat },
    Pair { witch: :isolde, animal: :fox },
  ]

  tab = open_after(1, uncovering(day, day.secrets()) + stamping(lines))
  tab.click("Close the office")
  expect closing_question(tab)
    == "{finality} The forecast is 0 to 42 hearts, and no bonds are still hidden. These aren’t in the register, and will each spend the year alone: Hester, Winifred, Bryony, Tansy, Juniper, Zebedee."
}

test "an animal who'll be alone is named before a witch with a later ticket" {
  day = deal.deal(1)
  lines = [Pair { witch: :griselda, animal: :toad }] + day.queue()[..1] + day.queue()[2..4]
  tab = open_after(1, uncovering(day, day.secrets()) + stamping(lines))
  tab.click("Close the office")
  expect closing_question(tab).ends_with("alone: Russet, Isolde, Juniper, Zebedee.")
}

test "a later closing asks only about leaving someone alone, until the day is started over" {
  tab = open_as_on_paper(1)
  tab.click("Close the office")
  tab.click("Close it")
  tab.click("Turn back the year")
  expect forecast_at_desk(tab) == "0 to 48 hearts"
  tab.click("Close the office")
  expect tab.count(css("dialog")) == 0 and tab.count(css(".letter")) == 6

  tab.click("Turn back the year")
  tab.click("Strike out Hester & Winifred")
  tab.click("Close the office")
  expect closing_question(tab)
    == "These aren’t in the register, and will each spend the year alone: Hester, Winifred."

  tab.click("Not yet")
  choose_day(tab, 1)
  tab.click("Close the office")
  expect closing_question(tab).starts_with(finality)
}

test "the seals aren't made final on figures that another tab has changed" {
  (first, second) = (open_as_on_paper(1), open_tab("/"))
  first.click("Close the office")
  (is_asking, figures) = each((true, "0 to 46 hearts, and 4"), (false, "0 to 48 hearts, and 3"))
  if is_asking {
    second.click("Hester: How is home?")
  } else {
    uncover(second, "Winifred", "Bryony")
  }

  first.click("Close it")
  expect closing_question(first) == "{finality} The forecast is {figures} bonds are still hidden."
  first.click("Close it")
  expect first.count(css(".letter")) == 6
}

test "a question about closing the office goes away when another tab starts the day over" {
  (first, second) = (open_office(), open_office())
  first.click("Hester: Any fears?")
  first.click("Close the office")
  expect first.is_visible("Leave them alone")
  choose_day(second, 1)
  expect not first.is_visible("Leave them alone")
}

test "a question about closing the office goes away when another tab changes the day" {
  (first, second) = (open_office(), open_office())
  first.click("Close the office")
  expect first.is_visible("Leave them alone")
  choose_day(second, 2)
  expect not first.is_visible("Leave them alone") and first.count(css(".letter")) == 0

  close_leaving_some_alone(first)
  expect first.count(css(".letter")) == 12 and first.is_visible("Day 2")
}

test "nobody is left alone without a question, though another tab strikes them out meanwhile" {
  (first, second) = (open_office(), open_office())
  first.click("Register Hester & Winifred")
  first.click("Close the office")
  expect not first.has_text(css("dialog"), "Hester")
  second.click("Strike out Hester & Winifred")

  first.click("Leave them alone")
  expect first.has_text(css("dialog"), "Hester") and first.count(css(".letter")) == 0
  first.click("Leave them alone")
  expect first.count(css(".letter")) == 12
}

test "a tab that missed a striking out doesn't leave that pair alone without a question" {
  is_first_closing = each(true, false)
  var moves = stamping(deal.deal(1).queue())
  if not is_first_closing { moves.extend([:close, :reopen]) }
  tab = open_saved(json.encode(Saved { moves }))
  miss_a_save(tab, Saved { moves: moves + [:strike(Pair { witch: :hester, animal: :goose })] })

  tab.click("Close the office")
  if is_first_closing { tab.click("Close it") }
  expect tab.count(css(".letter")) == 0 and lines(tab).size == 5
  tab.click("Close the office")
  expect tab.has_text(css("dialog"), "alone: Hester, Winifred.")
}

test "a later closing isn't asked again when another tab only leaves fewer alone" {
  (first, second) = (open_after(1, [:close, :reopen]), open_tab("/"))
  first.click("Close the office")
  second.click("Register Hester & Winifred")
  first.click("Leave them alone")
  expect first.count(css("dialog")) == 0 and first.count(css(".letter")) == 11
}

test "a later closing is asked again when another tab leaves someone else alone" {
  (first, second) = (open_after(1, [:close, :reopen]), open_tab("/"))
  register(second, ["Hester & Winifred"])
  first.click("Close the office")
  second.click("Strike out Hester & Winifred")
  register(second, ["Dorcas & Quibble"])

  first.click("Leave them alone")
  expect closing_question(first).contains("alone: Hester, Winifred, Griselda")
  first.click("Leave them alone")
  expect first.count(css(".letter")) == 11
}
