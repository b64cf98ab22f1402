fn reason_of(who: Character, left: Character, chose: Character) -> Text {
  reason(Applicant { who, on_paper: left, bonded: chose })
}

test "a reason names the right partner, in the speaker's own temper" {
  expect reason_of(:agatha, :toad, :fox)
    .contains("didn’t have that with Mudge, and with Russet I do")
  expect reason_of(:agatha, :toad, :raven).starts_with("Mudge and I are both so polite")
  expect reason_of(:agatha, :toad, :raven).ends_with("With Omen I can breathe.")
  expect reason_of(:agatha, :cat, :fox)
    .contains("wrong with Vinegar. But Russet shouts at people for me")
  expect reason_of(:agatha, :fox, :cat) == "I’ve no good reason. Vinegar looked so thin, dear."
}

test "a denial says whether the suspect has the habit at all" {
  expect denial(:adder, :herons).contains("more than one in this queue dreads herons")
  expect denial(:cat, :herons).contains("where does it say that Vinegar dreads herons?")
}
