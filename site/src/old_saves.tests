// Games that earlier releases saved, written out as they saved them.
import test_tabs { css }
import ./screens/clerk { lines, open_saved, tallies }

with test_tabs

// This is the text that the first release saves, with every kind of move in it.
test "a published save still opens on the same queue, notes and register" {
  moves = [
    `{"ask":["keziah",{"habit":"appetite"}]}`,
    `{"ask":["keziah","home"]}`,
    `{"challenge":{"who":"keziah","topic":"appetite","suspect":"hare"}}`,
    `{"challenge":{"who":"keziah","topic":"appetite","suspect":"fox"}}`,
    `{"stamp":{"witch":"keziah","animal":"goose"}}`,
    `"close"`,
    `"reopen"`,
    `{"strike":{"witch":"keziah","animal":"goose"}}`,
    `{"stamp":{"witch":"keziah","animal":"fox"}}`,
  ]

  tab = open_saved(`{"number":4,"moves":[` + moves.join(",") + "]\}")
  expect tab.texts(css(".ticket-names")) == [
    "Keziah & Winifred", "Hester & Umbrella", "Cordelia & Tansy", "Lavinia & Zebedee",
    "Dorcas & Mudge", "Isolde & Parson", "Griselda & Russet",
  ]
  expect tab.texts(css(".asked .note")) == ["craves raw eggs", "fiery, and needs a messenger"]
  expect tallies(tab) == ["1 of 5", "1"] and lines(tab) == ["Keziah & Russet (new)"]
}

// The release that saved this text answered all three challenges with a complaint.
test "a published save's challenges are judged by today's rule" {
  moves = [
    `{"ask":["owl",{"habit":"fear"}]}`,
    `{"challenge":{"who":"owl","topic":"fear","suspect":"lavinia"}}`,
    `{"ask":["griselda",{"habit":"manner"}]}`,
    `{"challenge":{"who":"griselda","topic":"manner","suspect":"toad"}}`,
    `{"ask":["goose",{"habit":"manner"}]}`,
    `{"challenge":{"who":"goose","topic":"manner","suspect":"dorcas"}}`,
  ]

  tab = open_saved(`{"number":4,"moves":[` + moves.join(",") + `],"starts":1}`)
  expect tallies(tab) == ["3 of 5", "0"] and tab.texts(css(".asked .note")) == ["taps a foot"]
}
