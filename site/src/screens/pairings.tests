import test_tabs { css }
import ./clerk { accuse, call, lines, open_office, uncover }

with test_tabs

test "a new pairing is offered only once it has been uncovered" {
  tab = open_office()
  expect tab.texts(css(".pairing h2")) == ["Hester & Winifred"]
  uncover(tab, "Winifred", "Bryony")
  expect tab.texts(css(".pairing h2")) == ["Hester & Winifred", "Bryony & Winifred"]
  expect tab.texts(css(".pairing .eyebrow")) == ["On paper", "Secret bond"]
  expect tab.texts(css(".ticket-marks")) == ["swapped", "", "swapped", "", "", ""]
}

test "the outlook for a pairing has only what the clerk has asked about" {
  tab = open_office()
  uncover(tab, "Winifred", "Bryony")
  tab.click("Winifred: How is home?")
  expect tab.texts(css(".outlook li")) == [
    "Ask Hester about home", "Winifred goes without water",
    "Ask Bryony about home (ticket 3)", "Winifred gets water",
  ]

  call(tab, "Bryony & Tansy")
  tab.click("Bryony: How is home?")
  tab.click("Tansy: How is home?")
  expect tab.texts(css(".outlook li")) == [
    "Bryony gets a messenger", "Tansy gets room to roam", "Tempers suit: merry and merry",
    "Bryony gets a messenger", "Winifred gets water", "Tempers rub along: merry and fiery",
  ]

  call(tab, "Isolde & Mudge")
  tab.click("Isolde: How is home?")
  expect tab.texts(css(".outlook li")) == ["Isolde goes without a lookout", "Ask Mudge about home"]
  tab.click("Mudge: How is home?")
  expect tab.texts(css(".outlook .bad"))
    == ["Isolde goes without a lookout", "Tempers grate: gentle and gentle"]
}

test "an animal can't be registered again until its line is struck out" {
  tab = open_office()
  uncover(tab, "Winifred", "Bryony")
  tab.click("Register Hester & Winifred")
  expect tab.texts(css(".pairing footer")) == ["Registered", "Winifred is registered with Hester."]
  expect tab.texts(css(".ticket-marks"))[0].contains("registered")

  tab.click("Strike out Hester & Winifred")
  expect tab.is_visible("Nobody has been registered yet.")
  tab.click("Register Bryony & Winifred")
  expect lines(tab) == ["Bryony & Winifred (new)"]
  expect tab.texts(css(".book h3")) == ["The register · 1 of 6"]

  // Hester is on her own now, so her ticket isn't finished with.
  expect tab.texts(css(".ticket-marks"))[0] == "swapped"
  call(tab, "Bryony & Tansy")
  expect tab.texts(css(".pairing footer")) == ["Bryony is registered with Winifred.", "Registered"]
}

test "a pair on paper whose halves are both taken has no button, and says who has each" {
  tab = open_office()
  accuse(tab, "Winifred", :appetite, "Bryony")
  accuse(tab, "Tansy", :manner, "Hester")
  call(tab, "Hester & Winifred")
  card = ".pairing[aria-label='Hester & Winifred']"
  expect tab.count(css("{card} button")) == 1

  tab.click("Register Bryony & Winifred")
  tab.click("Register Hester & Tansy")
  expect tab.count(css("{card} button")) == 0
  expect tab.texts(css("{card} footer"))
    == ["Hester is registered with Tansy. Winifred is registered with Bryony."]
}
