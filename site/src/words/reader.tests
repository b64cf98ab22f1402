// Reads every letter that anyone could write as a player would, by the words that give its meaning
// away, and compares that with what the Handbook promises. The Handbook's rules are written out
// again here, so that nothing is borrowed from fortune.stet.
import ../rules/applicant { Applicant }
import ../rules/cast { Character }
import ../rules/day { Day }
import ../rules/outcome { Household }
import ../rules/sitting { Sitting }
import ../rules/traits { Temper }
import ./letters { Letter }
import ./names { name }

type Provision = met | unmet | alone
type Company = suits | rubs_along | grates

// For each writer, the words by which a reader can tell that their need was met, that their partner
// didn't meet it, or that they were alone. Choose them again if a line is rewritten.
table need_telltales(who: Character) -> (Str, Str, Str) {
  :agatha   => ("haven’t lost an ounce", "is no lookout", "With no lookout, the imps")
  :bryony   => ("brings the post", "won’t carry letters", "I wade to the post office")
  :cordelia => ("everyone runs but", "is never in", "I have had no company")
  :dorcas   => ("came home with a lichen", "can’t tell woad", "I do my own foraging")
  :elspeth  => ("every guest has paid", "never made a sound", "With no lookout, nobody has paid")
  :fenella  => ("brings me word", "takes no messages", "hang out a red sheet")
  :griselda => ("brings mushrooms", "does not forage", "I forage for myself")
  :hester   => ("I read aloud", "leaves the room", "no company, and have read")
  :isolde   => ("turns me round", "never notices me go", "With no lookout I wake up")
  :juniper  => ("filled every jar", "never brings home", "moor up and forage")
  :keziah   => ("takes my warnings ashore", "won’t take word ashore", "messages by bottle")
  :lavinia  => ("sits up with me", "doesn’t sit with me", "no company but Saturn")
  :toad     => ("not been dry once", "no water here", "found a ditch")
  :hedgehog => ("given a dark corner", "no dark corner, so", "never found a safe dark corner")
  :raven    => ("Three baths a day", "Nowhere to bathe", "in the horse trough")
  :owl      => ("properly dark here", "The glare here", "in the county is taken")
  :rat      => ("a spot by the fire", "No fire to speak of", "back to the drain")
  :fox      => ("I run until", "no room to run", "the run of the county")
  :adder    => ("hearthstone stays warm", "no warm hearth", "I had no hearth")
  :hare     => ("so much room", "no room!", "all the room in the world")
  :bat      => ("a pitch-black beam", "nowhere dark", "I have no dark corner")
  :cat      => ("hearth is adequate", "no hearth worth the name", "I have no hearth")
  :goose    => ("real water here", "offered a bucket", "seized the village pond")
  :goat     => ("Not a fence for miles", "No room to roam", "I roam the common")
}

table temper_telltales(temper: Temper, company: Company) -> Str {
  :fiery  | :suits      => "waits it out"
  :fiery  | :rubs_along => "words about once a week"
  :fiery  | :grates     => "We fight about everything"
  :gentle | :suits      => "does my shouting for me"
  :gentle | :rubs_along => "don’t always understand"
  :gentle | :grates     => "quietly hurt"
  :merry  | :suits      => "the laughing"
  :merry  | :rubs_along => "half of my jokes"
  :merry  | :grates     => "haven’t been forgiven"
  :aloof  | :suits      => "very pleasant"
  :aloof  | :rubs_along => "a shelf each"
  :aloof  | :grates     => "begun to hide"
}

// For each writer, the words that tell how they bore being alone, and the temper that those show.
table solitude_telltales(who: Character) -> (Str, Temper) {
  :agatha   => ("two suppers", :gentle)
  :bryony   => ("join in the chorus", :merry)
  :cordelia => ("I thunder at", :fiery)
  :dorcas   => ("nobody to quarrel with", :fiery)
  :elspeth  => ("birthday party", :merry)
  :fenella  => ("tiptoe upstairs", :gentle)
  :griselda => ("thriving on it", :aloof)
  :hester   => ("not once been interrupted", :aloof)
  :isolde   => ("softest dreams aside", :gentle)
  :juniper  => ("giggling syrup", :merry)
  :keziah   => ("bawl at the gulls", :fiery)
  :lavinia  => ("distance suits me", :aloof)
  :toad     => ("leave a place for someone", :gentle)
  :hedgehog => ("someone to be kind to", :gentle)
  :raven    => ("heard that joke", :merry)
  :owl      => ("spared conversation", :aloof)
  :rat      => ("something funny", :merry)
  :fox      => ("tail to snap at", :fiery)
  :adder    => ("entirely undisturbed", :aloof)
  :hare     => ("games of tag", :merry)
  :bat      => ("whisper good night", :gentle)
  :cat      => ("magnificent", :aloof)
  :goose    => ("without a fight", :fiery)
  :goat     => ("lose my temper", :fiery)
}

// These are in order, from no hearts to four.
const farewells: List<Text> = ["wretchedly", "wistfully", "getting by", "contentedly", "happier"]

const afterthoughts: List<Text> = [
  "appeals process",
  "not to dwell",
  "could be worse",
  "thank you",
  "wouldn’t change a thing",
]

fn needs_told_by(words: Str) -> List<(Character, Provision)> {
  var told = List<(Character, Provision)>()
  for who in Character.all {
    (met, unmet, alone) = need_telltales(who)
    if words.contains(met) { told.push((who, :met)) }
    if words.contains(unmet) { told.push((who, :unmet)) }
    if words.contains(alone) { told.push((who, :alone)) }
  }

  told
}

fn tempers_told_by(words: Str) -> List<(Temper, Company)> {
  var told = List<(Temper, Company)>()
  for temper in Temper.all {
    for company in Company.all {
      if words.contains(temper_telltales(temper, company)) { told.push((temper, company)) }
    }
  }

  told
}

fn solitudes_told_by(words: Str) -> List<(Character, Temper)> {
  Character.all
    .filter(who => words.contains(solitude_telltales(who).0))
    .map(who => (who, solitude_telltales(who).1))
}

fn hearts_told_by(words: Str, telltales: [Text]) -> Int? {
  telltales.find_where(telltale => words.contains(telltale))
}

fn names_in(words: Str) -> List<Character> {
  Character.all.filter(who => words.contains(name(who)))
}

fn provision(who: Character, partner: Character) -> Provision {
  if partner.gifts.has(who.need) { :met } else { :unmet }
}

table company_of(temper: Temper, partner: Temper) -> Company {
  :fiery  | :gentle => :suits
  :fiery  | :fiery  => :grates
  :gentle | :fiery  => :suits
  :gentle | :gentle => :grates
  :merry  | :merry  => :suits
  :merry  | :aloof  => :grates
  :aloof  | :aloof  => :suits
  :aloof  | :merry  => :grates
  _       | _       => :rubs_along
}

fn hearts_with(who: Character, partner: Character) -> Int {
  company = company_of(who.temper, partner.temper)
  for_need = if provision(who, partner) == :met { 2 } else { 0 }
  for_need + if company == :suits { 2 } else if company == :rubs_along { 1 } else { 0 }
}

fn hearts_alone(who: Character) -> Int {
  for_need = if who.need is :messenger | :forager | :water | :room { 1 } else { 0 }
  for_need + if who.temper == :aloof { 2 } else if who.temper == :fiery { 1 } else { 0 }
}

// The letter that `writer` sends after a day on which they came to the desk with `companion`.
fn letter(writer: Character, companion: Character, is_registered: Bool) -> Letter {
  applicants = [
    Applicant { who: writer, on_paper: companion, bonded: companion },
    Applicant { who: companion, on_paper: writer, bonded: writer },
  ]

  day = Day.of(Map.of(applicants, it => (it.who, it))) else panic("a faithful pair was refused")
  partner = if is_registered { some(companion) } else { none }
  letters.letter_from(Household { writer, partner }, Sitting(day))
}

test "every witch's letter is true to her need, the tempers and her hearts" {
  for witch in cast.all_of(:witch) {
    for animal in cast.all_of(:animal) {
      sent = letter(witch, animal, true)
      company = company_of(witch.temper, animal.temper)
      expect needs_told_by(sent.news) == [(witch, provision(witch, animal))]
      expect tempers_told_by(sent.tempers) == [(witch.temper, company)]
      expect solitudes_told_by(sent.tempers).is_empty()
      expect sent.tempers.contains("We suit each other") == (company == :suits)
      expect sent.tempers.contains("we rub along") == (company == :rubs_along)
      expect hearts_told_by(sent.farewell, farewells) == hearts_with(witch, animal)
      expect names_in(sent.news) == [animal] and names_in(sent.tempers).all(who => who == animal)
    }
  }
}

test "every animal's postscript is true to its need and its hearts" {
  for witch in cast.all_of(:witch) {
    for animal in cast.all_of(:animal) {
      postscript = letter(witch, animal, true).postscript else panic("there's no postscript")
      expect needs_told_by(postscript) == [(animal, provision(animal, witch))]
      expect hearts_told_by(postscript, afterthoughts) == hearts_with(animal, witch)
    }
  }
}

test "every letter from someone alone is true to their need, their temper and their hearts" {
  for who in Character.all {
    sent = letter(who, if who.kind == :witch { :toad } else { :agatha }, false)
    expect needs_told_by(sent.news) == [(who, :alone)]
    expect solitudes_told_by(sent.tempers) == [(who, who.temper)]
    expect tempers_told_by(sent.tempers).is_empty()
    expect hearts_told_by(sent.farewell, farewells) == hearts_alone(who)
    expect names_in(sent.news + sent.tempers).is_empty() and sent.postscript is none
  }
}
