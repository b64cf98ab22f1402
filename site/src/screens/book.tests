import test_tabs { BrowserTab, css, open_tab }
import ../rules/cast { Pair }
import ../rules/deal
import ../rules/samples { asking_about_home, stamping, uncovering }
import ./clerk { choose_day, forecast_at_desk, open_after, open_as_on_paper, open_office, uncover }

with test_tabs

test "the register gives the day's forecast" {
  tab = open_office()
  expect forecast_at_desk(tab) == "0 to 36 hearts"
  tab.click("Register Hester & Winifred")
  expect forecast_at_desk(tab) == "0 to 38 hearts"
  tab.click("Hester: How is home?")
  expect forecast_at_desk(tab) == "0 to 36 hearts"
  tab.click("Winifred: How is home?")
  expect forecast_at_desk(tab) == "2 to 32 hearts"
}

fn closing_question(tab: BrowserTab) -> Text { tab.texts(css("dialog p")).join("") }

const finality = "The seals will be final, even if you turn back the year."

test "the first closing asks even with a full register, and declining changes nothing" {
  tab = open_as_on_paper(1)
  (saved, screen) = (tab.stored(:local, "registry"), tab.screen())
  tab.click("Close the office")
  expect closing_question(tab)
    == "{finality} The forecast is 0 to 48 hearts, and 4 bonds are still hidden."
  tab.click("Not yet")
  expect tab.stored(:local, "registry") == saved and tab.screen() == screen

  tab.click("Close the office")
  tab.click("Close it")
  expect tab.texts(css(".seals p"))[2] == "24 hearts, of a possible 32."
}

test "the first closing counts the hidden bonds, and names anyone who'll be alone" {
  day = deal.deal(1)
  (found, hidden) = each((3, "1 bond is"), (4, "no bonds are"))
  research = asking_about_home(day.applicants.keys()) + uncovering(day, day.secrets()[..found])
  tab = open_after(1, research + stamping(day.queue()[1..]))
  tab.click("Close the office")
  expect closing_question(tab)
    == "{finality} The forecast is 26 hearts, and {hidden} still hidden. These aren’t in the register, and will each spend the year alone: Hester, Winifred."
}

test "those who'll be alone are named in ticket order, with a witch before an animal" {
  day = deal.deal(1)
  lines = [
    Pair { witch: :griselda, animal: :toad },
    Pair { witch: :dorcas, animal: :rat },
    Pair { witch: :isolde, animal: :fox },
  ]

  tab = open_after(1, uncovering(day, day.secrets()) + stamping(lines))
  tab.click("Close the office")
  expect closing_question(tab)
    == "{finality} The forecast is 0 to 42 hearts, and no bonds are still hidden. These aren’t in the register, and will each spend the year alone: Hester, Winifred, Bryony, Tansy, Juniper, Zebedee."
}

test "an animal who'll be alone is named before a witch with a later ticket" {
  day = deal.deal(1)
  lines = [Pair { witch: :griselda, animal: :toad }] + day.queue()[..1] + day.queue()[2..4]
  tab = open_after(1, uncovering(day, day.secrets()) + stamping(lines))
  tab.click("Close the office")
  expect closing_question(tab).ends_with("alone: Russet, Isolde, Juniper, Zebedee.")
}

test "a later closing asks only about leaving someone alone, until the day is started over" {
  tab = open_as_on_paper(1)
  tab.click("Close the office")
  tab.click("Close it")
  tab.click("Turn back the year")
  expect forecast_at_desk(tab) == "0 to 48 hearts"
  tab.click("Close the office")
  expect tab.count(css("dialog")) == 0 and tab.count(css(".letter")) == 6

  tab.click("Turn back the year")
  tab.click("Strike out Hester & Winifred")
  tab.click("Close the office")
  expect closing_question(tab)
    == "These aren’t in the register, and will each spend the year alone: Hester, Winifred."

  tab.click("Not yet")
  choose_day(tab, 1)
  tab.click("Close the office")
  expect closing_question(tab).starts_with(finality)
}

test "the seals aren't made final on figures that another tab has changed" {
  (first, second) = (open_as_on_paper(1), open_tab("/"))
  first.click("Close the office")
  (is_asking, figures) = each((true, "0 to 46 hearts, and 4"), (false, "0 to 48 hearts, and 3"))
  if is_asking {
    second.click("Hester: How is home?")
  } else {
    uncover(second, "Winifred", "Bryony")
  }

  first.click("Close it")
  expect closing_question(first) == "{finality} The forecast is {figures} bonds are still hidden."
  first.click("Close it")
  expect first.count(css(".letter")) == 6
}
