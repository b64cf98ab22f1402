import test_tabs { css }
import ./clerk { call, open_office }

with test_tabs

test "an answer is spoken, and noted beside its question" {
  tab = open_office()
  expect tab.texts(css(".half-animal .note")) == ["", "", "", ""]

  tab.click("Winifred: Any cravings?")
  expect tab.has_text(css(".half-animal .bubble"), "Pickles. I got my head stuck in the jar")
  expect tab.texts(css(".half-animal .note")) == ["", "", "craves pickles", ""]
  expect tab.texts(css(".half-witch .note")) == ["", "", "", ""]

  for question in ["Watch closely", "Any fears?", "How is home?"] {
    tab.click("Winifred: {question}")
  }

  expect tab.texts(css(".half-animal .bubble")) == [
    "I need water. I will not be offered a bucket again. And they say I have a temper. WHO says so?",
  ]
  expect tab.texts(css(".half-animal .note"))
    == ["arches a brow (fading)", "nothing borrowed", "craves pickles", "fiery, and needs water"]
}

test "notes are kept while another pair is called, but the talk starts afresh" {
  tab = open_office()
  tab.click("Hester: Any cravings?")
  expect tab.has_text(css(".half-witch .bubble"), "The taste is fading")

  call(tab, "Isolde & Mudge")
  expect tab.has_text(css(".half-witch .bubble"), "Did you like the boats?")
  expect tab.count(css(".asked")) == 0

  call(tab, "Hester & Winifred")
  expect tab.texts(css(".asked .note")) == ["craves raw eggs (fading)"]
}

test "a portrait acts out the manner that it has borrowed, and not its own" {
  tab = open_office()
  expect tab.attribute(css(".half-witch .stage .portrait"), "data-manner") == "puffs"
  tab.click("Hester: Watch closely")
  expect tab.texts(css(".asked .note")) == ["puffs up (fading)"]

  call(tab, "Isolde & Mudge")
  expect tab.attribute(css(".half-animal .stage .portrait"), "data-manner") is none
}
