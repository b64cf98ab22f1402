// A save is only a day's number and its moves, so the days that have been published mustn't change.
// If a test here fails, everyone's saved game has a different queue under it. Don't just record the
// new answer: keep dealing the old days as they were, or start a new save under another key.
import codec
import sha256
import ./applicant { Applicant }
import ./cast { Character }
import ./deal { DayNumber }
import ./traits { Topic }

fn describe_character(who: Character) -> Text {
  gifts = who.gifts.map(gift => gift.name).join(" ")
  habits = who.habits.map(habit => habit.name).join(" ")
  "{who.name}: {who.temper.name}, needs {who.need.name}, gives {gifts}, has {habits}"
}

fn describe_applicant(applicant: Applicant) -> Text {
  earlier = applicant.earlier?.name else "nobody"
  shown = Topic.all.map(topic => applicant.shows(topic)?.name else "nothing").join(" ")
  "{applicant.who.name}: bonded to {applicant.bonded.name}, once {earlier}, shows {shown}"
}

// All that a clerk could learn of a day, with each witch followed by her animal on paper.
fn describe_day(number: DayNumber) -> List<Text> {
  day = deal.deal(number)
  halves = day.queue().flat_map(pair => [day.applicant(pair.witch), day.applicant(pair.animal)])
  halves.map(describe_applicant)
}

fn fingerprint(lines: [Text]) -> Text { codec.hex(sha256.sha256(lines.join("\n"))[..8]) }

// One day is written out, so that a failure shows what kind of thing has changed.
test "day 4 is as it was published" {
  expect describe_day(4) == [
    "keziah: bonded to fox, once nobody, shows nothing hounds eggs",
    "goose: bonded to dorcas, once nobody, shows taps spiders nothing",
    "hester: bonded to bat, once nobody, shows nothing noon moths",
    "bat: bonded to hester, once nobody, shows nothing ladders marmalade",
    "cordelia: bonded to hare, once nobody, shows nothing hounds dandelions",
    "hare: bonded to cordelia, once agatha, shows arches mirrors gin",
    "lavinia: bonded to owl, once hedgehog, shows bobs cartwheels mice",
    "goat: bonded to isolde, once elspeth, shows sneezes thunder toast",
    "dorcas: bonded to goose, once rat, shows puffs cartwheels moths",
    "toad: bonded to griselda, once nobody, shows taps bells nothing",
    "isolde: bonded to goat, once nobody, shows bobs nothing mice",
    "owl: bonded to lavinia, once fenella, shows dozes thunder toast",
    "griselda: bonded to toad, once cat, shows blinks hounds cream",
    "fox: bonded to keziah, once nobody, shows taps spiders nothing",
  ]
}

test "all 365 days are as they were published" {
  set_time_limit(120s)
  var lines = List<Text>()
  for number in 1..=deal.last_day { lines.append(describe_day(number)) }
  expect fingerprint(lines) == "845a0a2b2ddebe55"
}

test "the cast is as it was published" {
  expect fingerprint(Character.all.map(describe_character)) == "060be4d366261440"
}
