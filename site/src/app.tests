import test_tabs { css, open_tab }

with test_tabs

test "the first day's queue is listed, and any pair can be called" {
  tab = open_tab("/")
  expect tab.texts(css(".ticket-names")) == [
    "Hester & Winifred", "Griselda & Russet", "Bryony & Tansy", "Dorcas & Quibble",
    "Isolde & Mudge", "Juniper & Zebedee",
  ]

  tab.click(css(".ticket-names", text: "Isolde & Mudge"))
  expect tab.texts(css(".counter")) == ["Isolde Wain, dream-miller", "Mudge the toad"]
  expect tab.attribute(css(".half-animal .stage .portrait"), "data-who") == "toad"
}

test "the papers give each one's own habits, their gifts and any earlier bond" {
  tab = open_tab("/")
  expect tab.texts(css(".half-witch .own .habit"))
    == ["arches a brow", "dreads ladders", "craves marmalade"]
  expect tab.texts(css(".gifts"))
    == ["a warm hearth and a dark corner", "a messenger and a lookout"]
  expect tab.texts(css(".earlier .named")) == ["Omen the raven"]
  expect tab.texts(css(".earlier .habit"))
    == ["bobs up and down", "dreads scarecrows", "craves raw eggs"]
  expect tab.texts(css(".half-animal .earlier")) == ["none"]
}
