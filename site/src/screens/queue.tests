import test_tabs { css }
import ./clerk { open_office }

with test_tabs

test "the first day's queue is listed, and any pair can be called" {
  tab = open_office()
  expect tab.texts(css(".ticket-names")) == [
    "Hester & Winifred", "Griselda & Russet", "Bryony & Tansy", "Dorcas & Quibble",
    "Isolde & Mudge", "Juniper & Zebedee",
  ]

  expect tab.texts(css(".ticket-number")).join("") == "123456"

  tab.click(css(".ticket-names", text: "Isolde & Mudge"))
  expect tab.texts(css(".counter")) == ["Isolde Wain, dream-miller", "Mudge the toad"]
  expect tab.attribute(css(".half-animal .stage .portrait"), "data-who") == "toad"
}

test "the bell calls each pair in turn, and then the first again" {
  tab = open_office()
  for witch in ["Griselda", "Bryony", "Dorcas", "Isolde", "Juniper", "Hester"] {
    tab.click("Next, please!")
    expect tab.texts(css(".counter"))[0].starts_with(witch)
  }
}

test "the arrow keys move along the queue and round its end, and save nothing" {
  tab = open_office()
  tab.focus(css("[role=tab]", showing: "Hester & Winifred"))
  for (key, witch) in [("right", "Griselda"), ("left", "Hester"), ("left", "Juniper")] {
    tab.press(key)
    expect tab.texts(css(".counter"))[0].starts_with(witch)
  }

  expect tab.stored_keys(:local).is_empty()
}
