// What is said when the clerk makes a challenge.
import ../rules/applicant { Applicant }
import ../rules/cast { Character }
import ../rules/fortune
import ../rules/traits { Habit, Temper }
import ./names { name }

pub fn admission(who: Character, partner: Character) -> Text {
  other = name(partner)
  match who.temper {
    :fiery => "Oh, all RIGHT. Yes. It’s {other}, it has been for months, and I’m not sorry."
    :gentle => "Oh dear. I did tell {other} that it would show. Are we in much trouble?"
    :merry => "Ha! You’ve got us! Come on over, {other}, the game’s up."
    :aloof => "Hm. Competently done. Yes, I am bonded to {other}."
  }
}

pub fn alibi(applicant: Applicant, partner: Character, habit: Habit) -> Text {
  if partner == applicant.on_paper {
    "{name(partner)} {habit.label}, and is standing right beside me. Did you read our papers at all?"
  } else {
    "I had that from {name(partner)}, years ago. It’s in my papers, under “Earlier bond”."
  }
}

pub fn denial(suspect: Character, habit: Habit) -> Text {
  if suspect.has(habit) {
    "{name(suspect)}? We’ve never met. I dare say that more than one in this queue {habit.label}."
  } else {
    "{name(suspect)}? We’ve never met. And where does it say that {name(suspect)} {habit.label}?"
  }
}

// Why someone left the partner in their papers for the one that they're bonded to.
pub fn reason(applicant: Applicant) -> Text {
  who = applicant.who
  (former, present) = (name(applicant.on_paper), name(applicant.bonded))

  match fortune.motive(who, applicant.on_paper, applicant.bonded) {
    :need => "I need {who.need.label}. It’s nobody’s fault, but I didn’t have that with {former}, and with {present} I do."
    :quarrel => "{quarrel(who.temper, former)} With {present} I can breathe."
    :kindred => "{former} and I rubbed along. {kinship(who.temper, present)}"
    :whim => "I’ve no good reason. {whim(who, present)}"
  }
}

fn quarrel(temper: Temper, former: Str) -> Text {
  match temper {
    :fiery => "{former} has a worse temper than mine. We were down to one plate."
    :gentle =>
      "{former} and I are both so polite. We once spent a week at a door, saying “after you”."
    :merry => "I told {former} my best joke every day for six years. Not a flicker."
    :aloof => "{former} is cheerful at breakfast. There were party hats."
  }
}

fn kinship(temper: Temper, present: Str) -> Text {
  match temper {
    :fiery => "But when I boil over, {present} just waits, and then I find that I’ve stopped."
    :gentle => "But {present} shouts at people for me. It’s so restful."
    :merry => "But {present} and I got the giggles at a funeral, and that was that."
    :aloof =>
      "But {present} and I once sat for nine hours without a word. One doesn’t find that twice."
  }
}

fn whim(who: Character, present: Str) -> Text {
  match who {
    :agatha => "{present} looked so thin, dear."
    :bryony => "It was midsummer, there was cider, and {present} was on the next bench."
    :cordelia => "I saw {present} by lightning. Anyone looks well by lightning."
    :dorcas => "{present} is exactly the shade that I’ve been trying to mix."
    :elspeth => "I won {present} at dominoes, and it seemed rude not to."
    :fenella => "I was so tired that I took {present} home by mistake."
    :griselda => "Somebody wished it, down my well. So I got {present}."
    :hester => "{present} reminded me of someone in chapter nine."
    :isolde => "I dreamed that I lived with {present}, and I woke up and did."
    :juniper => "I tasted one of my own mixtures, and {present} was the first thing that I saw."
    :keziah => "{present} washed up on my rock. That’s salvage, by law."
    :lavinia => "The stars said {present}. I’ve since found a smudge on the lens."
    :toad => "I was picked up by {present}, and I didn’t like to say."
    :hedgehog => "I went to sleep in a hat, and it turned out to be {present}’s."
    :raven => "{present} has a very shiny button."
    :owl => "{present} once called me wise. I am not made of stone."
    :rat => "Everyone else was swapping, and {present} had cheese on her."
    :fox => "I was told that I couldn’t have {present}. Well, then."
    :adder => "{present} left a sleeve open."
    :hare => "It was March! I’d have gone off with anyone, and {present} was nearest!"
    :bat => "I heard {present}’s echo, and it was such a lovely shape."
    :cat => "{present}’s door was shut, so naturally I had to be on the other side of it."
    :goose => "I chased {present} down a lane, and by the end we were an item."
    :goat => "I ate {present}’s washing, and felt that I should stay and work it off."
  }
}
