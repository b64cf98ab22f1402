import ../rules/replaying { replay }
import ../rules/samples { challenging, sample_day }
import ../rules/sitting { Move }

const caught = challenging(:agatha, :fear, :cat)

fn letter(writer: Character, partner: Character?, moves: [Move]) -> Letter {
  letter_from(Household { writer, partner }, replay(sample_day(), moves))
}

test "a letter opens with what the clerk knew and did" {
  expect letter(:hester, :adder, []).opening.contains("stamped Sibyl and me, the same as ever")
  expect letter(:agatha, :cat, caught).opening.contains("Vinegar and me, and you let it stand")
  expect letter(:agatha, :toad, caught).opening
    .contains("about Vinegar, and you sent me home with Mudge")
  expect letter(:agatha, :toad, []).opening.contains("Vinegar that day. You never spotted it")
  expect letter(:cat, none, caught).opening.contains("I said goodbye to Agatha")
  expect letter(:cat, none, []).opening.contains("bonded to Agatha that day. You left me out")
}

test "a swap that was missed is told of, even if the clerk found another" {
  expect letter(:bryony, :cat, caught).opening
    .ends_with("bonded to Mudge that day. You never spotted it, so I went home with Vinegar.")
  expect letter(:toad, none, caught).opening.contains("bonded to Bryony that day. You left me out")
}

test "someone faithful who is left alone has no secret to tell" {
  expect letter(:hester, none, []).opening
    == "You left me out of your book, so I said goodbye to Sibyl and went home alone."
}

test "each half reports on their own need, and the witch on their tempers" {
  lopsided = letter(:bryony, :toad, [])
  expect lopsided.news.starts_with("Mudge won’t carry letters")
  expect lopsided.tempers == "Mudge gets about half of my jokes, and we rub along."
  expect lopsided.farewell == "Yours wistfully,"
  expect lopsided.postscript
    == "There is mud here up to my eyes. I have not been dry once. On the whole, thank you."

  wretched = letter(:agatha, :toad, [])
  expect wretched.tempers.contains("quietly hurt") and wretched.farewell == "Yours wretchedly,"
}

test "someone who is left alone writes of their need and their temper" {
  alone = letter(:cat, none, [])
  expect alone.news.starts_with("I have no hearth")
  expect alone.tempers == "The quiet, I must say, has been magnificent."
  expect alone.farewell == "Yours, getting by," and alone.postscript is none
}
