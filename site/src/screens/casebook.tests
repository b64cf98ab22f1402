import test_tabs { css, wait }
import ./clerk { open_office, uncover }

with test_tabs

test "the casebook has only what the clerk has learned" {
  tab = open_office()
  tab.click("Winifred: Watch closely")
  tab.click("Winifred: How is home?")
  uncover(tab, "Winifred", "Bryony")
  tab.click("Casebook")

  expect tab.texts(css("tbody .named")).size == 12
  expect tab.texts(css("tbody td:nth-child(2)")).join("") == "112233445566"
  expect tab.texts(css("tbody .own"))[1] == "puffs up, dreads scarecrows, craves dandelions"
  expect tab.texts(css("tbody .note")).filter(note => not note.is_empty())
    == ["arches a brow (fading), craves pickles", "fiery, and needs water", "Bryony", "Winifred"]
}

test "a search finds who owns a habit, and who has been seen with it" {
  tab = open_office()
  tab.click("Winifred: Any cravings?")
  tab.click("Casebook")
  tab.type("Search for a habit", "pickles")
  wait(1s)
  expect tab.texts(css("tbody .named")) == ["Winifred", "Bryony"]

  // Mudge and Tansy dread bells too, but haven't been asked.
  tab.type("Search for a habit", "bells")
  wait(1s)
  expect tab.texts(css("tbody .named")) == ["Griselda", "Bryony"]
}

test "a row says which question found nothing borrowed, and gives any earlier bond" {
  tab = open_office()
  tab.click("Winifred: Any fears?")
  tab.click("Casebook")
  expect tab.texts(css("tbody .note")).filter(note => not note.is_empty()) == ["no borrowed fear"]
  expect tab.has_text(css("tbody tr:nth-child(2)"), "no borrowed fear")
  expect tab.texts(css("tbody .past"))[..2]
    == ["Omen: bobs up and down, dreads scarecrows, craves raw eggs", "none"]

  tab.type("Search for a habit", "Omen")
  wait(1s)
  expect tab.texts(css("tbody .named")) == ["Hester"]
}
