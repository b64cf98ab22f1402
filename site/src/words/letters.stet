// Puts together the letter that a household sends a year later.
import ../rules/cast { Character }
import ../rules/fortune { Hearts }
import ../rules/outcome { Household }
import ../rules/sitting { Sitting }
import ./names { name }
import ./news

pub data Letter { opening: Text, news: Text, tempers: Text, farewell: Text, postscript: Text? }

pub fn letter_from(home: Household, sitting: Sitting) -> Letter {
  who = home.writer

  Letter {
    opening: opening(home, sitting),
    news: news_of(who, home.partner),
    tempers: if home.partner is some(partner) {
      together(who, partner)
    } else {
      news.solitude(who)
    },
    farewell: farewell(fortune.hearts(who, home.partner)),
    postscript: home.partner.map(
      partner => "{news_of(partner, who)} {afterthought(fortune.hearts(partner, who))}"
    ),
  }
}

fn opening(home: Household, sitting: Sitting) -> Text {
  applicant = sitting.day.applicant(home.writer)
  bonded = name(applicant.bonded)
  was_missed = applicant.has_swapped() and sitting.confessed_pair(home.writer) is none
  secret = "I can tell you now that I was really bonded to {bonded} that day."

  match home.partner {
    none if was_missed => "{secret} You left me out of your book, so I went home alone."
    none => "You left me out of your book, so I said goodbye to {bonded} and went home alone."
    some(partner) if was_missed =>
      "{secret} You never spotted it, so I went home with {name(partner)}."
    some(_) if not applicant.has_swapped() =>
      "It’s a year since you stamped {bonded} and me, the same as ever."
    some(partner) if partner == applicant.bonded =>
      "A year ago you found out about {bonded} and me, and you let it stand."
    some(partner) =>
      "You knew about {bonded}, and you sent me home with {name(partner)} all the same."
  }
}

fn news_of(who: Character, partner: Character?) -> Text {
  other = partner else return news.on_their_own(who)
  if fortune.is_need_met(who, other) {
    news.with_need_met(who, name(other))
  } else {
    news.with_need_unmet(who, name(other))
  }
}

fn together(who: Character, partner: Character) -> Text {
  other = name(partner)
  match (fortune.harmony(who.temper, partner.temper), who.temper) {
    (:suits, :fiery) => "I rage, {other} waits it out, and then we have supper. We suit each other."
    (:suits, :gentle) =>
      "{other} does my shouting for me, and I do the apologizing. We suit each other."
    (:suits, :merry) => "The neighbors have complained about the laughing. We suit each other."
    (:suits, :aloof) => "We last spoke in April, and it was very pleasant. We suit each other."
    (:grates, :fiery) => "We fight about everything. There isn’t a whole plate in the house."
    (:grates, :gentle) =>
      "Neither of us likes to say what’s wrong, so we’ve both been quietly hurt since spring."
    (:grates, :merry) => "I gave {other} a surprise party, and haven’t been forgiven."
    (:grates, :aloof) => "{other} is jolly from morning to night. I have begun to hide."
    (:rubs_along, :fiery) => "We have words about once a week, but we rub along."
    (:rubs_along, :gentle) => "I don’t always understand {other}, but we rub along."
    (:rubs_along, :merry) => "{other} gets about half of my jokes, and we rub along."
    (:rubs_along, :aloof) => "We have a shelf each, and we rub along."
  }
}

table farewell(hearts: Hearts) -> Str {
  0 => "Yours wretchedly,"
  1 => "Yours wistfully,"
  2 => "Yours, getting by,"
  3 => "Yours contentedly,"
  4 => "Yours, happier than I can say,"
}

table afterthought(hearts: Hearts) -> Str {
  0 => "Is there an appeals process?"
  1 => "I try not to dwell on it."
  2 => "Things could be worse."
  3 => "On the whole, thank you."
  4 => "I wouldn’t change a thing."
}
