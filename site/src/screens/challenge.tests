import test_tabs { css }
import ./clerk { accuse, call, challenge, open_after, open_office, tallies }

with test_tabs

test "naming the owner of a clue brings a confession, and each half gives a reason" {
  tab = open_office()
  challenge(tab, "Winifred", :appetite, "Bryony")
  expect tab.texts(css("dialog h2")) == ["A secret bond: Bryony & Winifred"]
  expect tab.has_text(css("dialog .bubble"), "Yes. It’s Bryony")

  tab.click("Why did you leave Hester, Winifred?")
  tab.click("Why did you leave Tansy, Bryony?")
  expect tab.has_text(
    css(".reason .spoken-animal"),
    "I didn’t have that with Hester, and with Bryony I do",
  )
  expect tab.has_text(
    css(".reason .spoken-witch"),
    "there was cider, and Winifred was on the next bench",
  )

  tab.click("Back to the desk")
  expect tallies(tab) == ["1 of 4", "0"]
  expect tab.count(css(".whose")) == 0

  // The other half has owned up too, and will say why again.
  call(tab, "Bryony & Tansy")
  expect tab.texts(css(".secret")) == ["really bonded to Winifred"]
  tab.click("Bryony: Why swap?")
  expect tab.has_text(css(".half-witch .bubble"), "there was cider")
}

test "a fading habit from an earlier bond brings a complaint" {
  tab = open_office()
  challenge(tab, "Hester", :appetite, "Russet")
  expect tab.has_text(css("dialog .bubble"), "I had that from Omen, years ago")
  expect tallies(tab) == ["0 of 4", "1"]
}

test "a fading habit of the partner on paper brings a complaint, even from someone who has swapped" {
  tab = open_office()
  expect accuse(tab, "Hester", :manner, "Tansy")[1]
    .contains("Winifred puffs up, and is standing right beside me")
  expect tallies(tab) == ["0 of 4", "1"]
}

test "the right name for a habit that isn't fading brings a confession, whoever else has it" {
  tab = open_after(4, [])

  // Fenella and Vinegar, who are earlier bonds, have the first two, and Keziah has the third.
  expect accuse(tab, "Parson", :fear, "Lavinia")[0] == "A secret bond: Lavinia & Parson"
  expect accuse(tab, "Griselda", :manner, "Mudge")[0] == "A secret bond: Griselda & Mudge"
  expect accuse(tab, "Winifred", :manner, "Dorcas")[0] == "A secret bond: Dorcas & Winifred"
  expect tallies(tab) == ["3 of 5", "0"]
}

test "a complaint cites the partner on paper, or else the earlier bond if the habit is fading" {
  tab = open_after(4, [])
  expect accuse(tab, "Parson", :fear, "Hester") == [
    "Parson lodges a complaint",
    "Parson: Hester? We’ve never met. And where does it say that Hester dreads thunder?",
  ]

  expect accuse(tab, "Winifred", :manner, "Hester")[1]
    .contains("Keziah taps a foot, and is standing")
  expect accuse(tab, "Lavinia", :fear, "Parson")[1].contains("I had that from Nettle, years ago")
  expect tallies(tab) == ["0 of 5", "3"]
}

test "the wrong suspect brings a complaint, and the clerk can try again" {
  tab = open_office()
  challenge(tab, "Winifred", :appetite, "Dorcas")
  expect tab.has_text(css("dialog .bubble"), "where does it say that Dorcas craves pickles?")
  tab.click("Back to the desk")

  challenge(tab, "Winifred", :appetite, "Bryony")
  expect tallies(tab) == ["1 of 4", "1"]
}

test "the dialog puts the clerk off a habit only if it's fading" {
  tab = open_after(4, [])
  call(tab, "Isolde & Parson")
  tab.click("Parson: Any fears?")
  tab.click("Challenge Parson’s fear")
  expect tab.texts(css("dialog p")) == [
    "It isn’t fading, so it’s the present partner’s, whether on paper or in secret.",
    "Name the secret partner for a habit that isn’t fading, and they’ll confess, even if a partner in the papers has it too. Any other challenge brings a complaint.",
  ]

  tab.click("Never mind")
  tab.click("Parson: Watch closely")
  tab.click("Challenge Parson’s manner")
  expect tab.texts(css("dialog p"))[0]
    == "It’s fading, so it’s a former partner’s, and it won’t bring a confession."
}

test "looking at the suspects costs nothing" {
  tab = open_office()
  tab.click("Hester: Any cravings?")
  tab.click("Challenge Hester’s appetite")
  expect tab.texts(css(".declared b")) == ["Winifred", "Omen"]
  expect tab.texts(css(".declared small")) == ["on paper", "earlier bond"]
  expect tab.texts(css(".suspects b")) == ["Russet", "Tansy", "Quibble", "Mudge", "Zebedee"]
  expect tab.texts(css(".suspects small")) == [2, 3, 4, 5, 6].map(number => "ticket {number}")
  expect tab.texts(css(".suspects .habit:last-of-type"))
    == ["craves raw eggs", "craves dandelions", "craves paper", "craves moths", "craves paper"]

  expect tab.is_disabled("Make the challenge")
  tab.click(css(".suspects b", text: "Tansy"))
  tab.press("escape")
  expect tab.count(css("dialog")) == 0 and tallies(tab) == ["0 of 4", "0"]
}

test "there's nothing to challenge where nothing was borrowed" {
  tab = open_office()
  tab.click("Winifred: Any fears?")
  tab.click("Winifred: How is home?")
  expect tab.count(css(".whose")) == 0
  tab.click("Winifred: Watch closely")
  expect tab.count(css(".whose")) == 1
}
