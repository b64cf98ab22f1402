fn reason_of(who: Character, left: Character, chose: Character) -> Text {
  reason(Applicant { who, on_paper: left, bonded: chose })
}

test "a reason names the right partner, in the speaker's own temper" {
  expect reason_of(:agatha, :toad, :fox)
    .contains("didn’t have that with Mudge, and with Russet I do")
  expect reason_of(:agatha, :toad, :raven).starts_with("Mudge and I are both so polite")
  expect reason_of(:agatha, :toad, :raven).ends_with("With Omen I can breathe.")
  expect reason_of(:agatha, :cat, :fox)
    .contains("Vinegar and I rubbed along. But Russet shouts at people for me")
  expect reason_of(:agatha, :fox, :cat) == "I’ve no good reason. Vinegar looked so thin, dear."
}

test "Russet, who had no room to roam with Griselda, doesn't say that all was well" {
  expect not reason_of(:fox, :griselda, :isolde).contains("nothing wrong with Griselda")
}

test "a denial says whether the suspect has the habit at all" {
  expect denial(each(Character.adder, Character.cat), :herons).contains("? We’ve never met.")
  expect denial(:adder, :herons).contains("more than one in this queue dreads herons")
  expect denial(:cat, :herons).contains("where does it say that Vinegar dreads herons?")
}

// The words by which a player knows each reason, and the temper of whoever gives it.
table telltale(motive: fortune.Motive, temper: Temper) -> Str {
  :need    | _       => "I need"
  :quarrel | :fiery  => "a worse temper than mine"
  :quarrel | :gentle => "both so polite"
  :quarrel | :merry  => "my best joke"
  :quarrel | :aloof  => "cheerful at breakfast"
  :kindred | :fiery  => "when I boil over"
  :kindred | :gentle => "shouts at people for me"
  :kindred | :merry  => "got the giggles"
  :kindred | :aloof  => "without a word"
  :whim    | _       => "no good reason"
}

fn names_in_order(words: Str) -> List<Character> {
  named = Character.all.filter(who => words.contains(name(who)))
  named.sorted_by(who => words.bytes.find_bytes(name(who)) else panic("the name has gone"))
}

test "every reason for a swap tells of its motive, and names the old partner before the new" {
  for who in Character.all {
    partners = Character.all.filter(other => other.kind != who.kind)
    for left in partners {
      for chose in partners.filter(other => other != left) {
        (words, motive) = (reason_of(who, left, chose), fortune.motive(who, left, chose))
        expect fortune.Motive.all.filter(it => words.contains(telltale(it, who.temper))) == [motive]
        expect words.starts_with("I need {who.need.label}.") == (motive == :need)

        // A whim is only about the new partner.
        expect names_in_order(words) == if motive == :whim { [chose] } else { [left, chose] }
      }
    }
  }
}

// What a reason may say of a home, each with whether it's so.
fn statements(who: Character, left: Character, chose: Character) -> List<(Text, Bool)> {
  (was, now) = (fortune.harmony(who.temper, left.temper), fortune.harmony(who.temper, chose.temper))
  (had_need_met, has_need_met) = (left.gifts.has(who.need), chose.gifts.has(who.need))

  [
    ("didn’t have that with {name(left)}", not had_need_met),
    ("with {name(chose)} I do", has_need_met),
    (telltale(:quarrel, who.temper), was == :grates),
    ("I can breathe", now != :grates),
    ("nothing wrong with", had_need_met and was != :grates),
    ("rubbed along", was == :rubs_along),
    (telltale(:kindred, who.temper), now == :suits),
    ("no good reason", fortune.hearts(who, chose) <= fortune.hearts(who, left)),
  ]
}

test "all that a reason says of the old home and the new is so" {
  for who in Character.all {
    partners = Character.all.filter(other => other.kind != who.kind)
    for left in partners {
      for chose in partners.filter(other => other != left) {
        words = reason_of(who, left, chose)
        made = statements(who, left, chose).filter(((said, _)) => words.contains(said))
        expect made.filter(((_, is_so)) => not is_so) == []

        // A line that's reworded can't slip past, since each home has to be spoken of.
        expect made.size == if words.contains("no good reason") { 1 } else { 2 }
      }
    }
  }
}

test "an admission names the secret partner, in the speaker's own temper" {
  expect admission(:cordelia, :owl).contains("all RIGHT. Yes. It’s Parson,")
  expect admission(:agatha, :owl).starts_with("Oh dear. I did tell Parson")
  expect admission(:bryony, :owl).contains("got us! Come on over, Parson,")
  expect admission(:hester, :owl).ends_with("Yes, I am bonded to Parson.")
}
