import test_tabs { css }
import ./clerk { open_office }

with test_tabs

test "the papers give each one's own habits, their gifts and any earlier bond" {
  tab = open_office()
  expect tab.texts(css(".half-witch .own .habit"))
    == ["arches a brow", "dreads ladders", "craves marmalade"]
  expect tab.texts(css(".gifts"))
    == ["a warm hearth and a dark corner", "a messenger and a lookout"]
  expect tab.texts(css(".half-witch dt")) == ["Own habits", "Home has", "Earlier bond"]
  expect tab.texts(css(".earlier .named")) == ["Omen the raven"]
  expect tab.texts(css(".earlier .habit"))
    == ["bobs up and down", "dreads scarecrows", "craves raw eggs"]
  expect tab.texts(css(".half-animal .earlier")) == ["none"]
}
