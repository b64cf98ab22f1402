// What comes of the register, a year later.
import ./cast { Character, Pair }
import ./day { Day }
import ./fortune
import ./register { Register }
import ./sitting { Challenge, Sitting }

// A witch writes for herself and her animal, and anyone who was left alone writes for themselves.
pub data Household { key writer: Character, partner: Character? }

pub fn Household.has(self, who: Character) -> Bool { @writer == who or @partner == who }

pub fn Household.hearts(self) -> Int {
  for_partner = if @partner is some(partner) { fortune.hearts(partner, @writer) } else { 0 }
  fortune.hearts(@writer, @partner) + for_partner
}

pub fn households(sitting: Sitting) -> List<Household> {
  // Everyone in the queue is in one letter, with the partner that the register gives them.
  claim every who, _ in sitting.day.applicants {
    any home in result { home.has(who) }
  }

  claim every i in 0..result.size {
    every j in 0..i {
      every who: Character { not (result[i].has(who) and result[j].has(who)) }
    }
  }

  claim every home in result {
    sitting.day.has(home.writer) and home.partner == sitting.register.partner_of(home.writer)
  }

  // An animal writes only if it's alone, since its news with a witch is worded as a postscript.
  claim every home in result { home.writer.kind == :witch or home.partner is none }

  var homes = List<Household>()
  for writer, _ in sitting.day.applicants {
    invariant every home in homes {
      sitting.day.has(home.writer)
        and not _rest.has(home.writer)
        and home.partner == sitting.register.partner_of(home.writer)
        and writes(sitting.register, home.writer)
    }

    invariant every i in 0..homes.size {
      every j in 0..i { homes[i].writer != homes[j].writer }
    }

    invariant every who, _ in sitting.day.applicants {
      _rest.has(who)
        or not writes(sitting.register, who)
        or (any home in homes { home.writer == who })
    }

    if writes(sitting.register, writer) {
      homes.push(Household { writer, partner: sitting.register.partner_of(writer) })
    }
  }

  prove every who, _ in sitting.day.applicants {
    any home in homes { home.has(who) }
  } by {
    if not writes(sitting.register, who) { has_a_writer(sitting, who) }
  }

  homes
}

// The order in which the letters come: by their writer's ticket, with a witch before an animal.
pub fn in_ticket_order(day: Day, homes: [Household]) -> List<Household> {
  claim is_permutation(result, homes)
  claim every at in 1..result.size {
    spec (one, next) = (result[at - 1].writer, result[at].writer)

    day.ticket_of(one) < day.ticket_of(next)
      or (day.ticket_of(one) == day.ticket_of(next)
        and (one.kind == :witch or next.kind == :animal))
  }

  homes.sorted_by(home => day.place_of(home.writer))
}

// An animal that doesn't write has a witch in the queue to write for it.
proof fn has_a_writer(sitting: Sitting, who: Character) {
  require not writes(sitting.register, who)
  claim sitting.register.partner_of(who) is some(witch)
    and witch.kind == :witch
    and sitting.day.has(witch)
    and sitting.register.partner_of(witch) == who
}

fn writes(register: Register, who: Character) -> Bool {
  who.kind == :witch or register.partner_of(who) is none
}

// What the register brings one applicant. It can see nothing else of the sitting.
spec fn hearts_of(register: Register, who: Character) -> Int {
  fortune.hearts(who, register.partner_of(who))
}

pub fn total_hearts(sitting: Sitting) -> Int {
  // Everyone in the queue is counted once, and only the register decides their hearts.
  claim result == sitting.day.applicants.keys().sum(who => hearts_of(sitting.register, who))

  homes = households(sitting)
  proof households_add_up(homes, sitting.day.applicants.keys(), sitting.register)
  homes.sum(home => home.hearts())
}

// Counting by households comes to the same as counting one by one.
proof fn households_add_up(homes: [Household], people: [Character], register: Register) {
  require people.all_distinct(who => who)
  require every home in homes { home.partner == register.partner_of(home.writer) }
  require every who: Character {
    people.has(who) == any home in homes { home.has(who) }
  }

  require every i in 0..homes.size {
    every j in 0..i {
      every who: Character { not (homes[i].has(who) and homes[j].has(who)) }
    }
  }

  claim homes.sum(home => home.hearts()) == people.sum(who => hearts_of(register, who))

  last = homes.last() else return
  households_add_up(homes[..homes.size - 1], people.filter(who => not last.has(who)), register)
  filter_sum(people, who => not last.has(who), who => hearts_of(register, who))
  a_household_adds_up(last, people.filter(who => last.has(who)), register)
}

proof fn a_household_adds_up(home: Household, members: [Character], register: Register) {
  require members.all_distinct(who => who) and home.partner == register.partner_of(home.writer)
  require every who: Character { members.has(who) == home.has(who) }
  claim home.hearts() == members.sum(who => hearts_of(register, who))

  if home.partner is some(partner) {
    pigeonhole(members, who => who, [home.writer, partner])
    prove members == [home.writer, partner] or members == [partner, home.writer]
  }
}

// The most hearts that any register of old and new pairings could bring. `kindest.nearest_best`
// comes to the same figure, but it lists every register, and takes some 25 times as long. The
// report asks for this up to three times, so it keeps a search of its own.
pub fn most_hearts(day: Day) -> Int {
  all_alone = day.applicants.keys().sum(who => fortune.hearts(who, none))
  all_alone + best_gain(day.pairings(), Register())
}

// The most that could be gained by adding some of these pairs to the register.
fn best_gain(pairs: [Pair], register: Register) -> Int {
  pair = pairs.first() else return 0
  without = best_gain(pairs[1..], register)
  if not register.has_room_for(pair) { return without }

  var fuller = copy register
  fuller.enter(pair)
  gain = fortune.hearts_together(pair) - fortune.hearts_apart(pair)
  max(without, gain + best_gain(pairs[1..], fuller))
}

// The Registrar awards a seal for each part of the job that was done perfectly.
pub type Seal = sharp_eye | light_touch | kind_heart

pub fn has_earned(sitting: Sitting, seal: Seal) -> Bool {
  // The Sharp Eye is for a clerk who missed nothing.
  claim if seal == :sharp_eye {
    result == every pair: Pair {
      sitting.uncovered.has(pair) or not sitting.day.is_secret(pair)
    }
  }

  // No complaint is ever overlooked.
  claim if seal == :light_touch and result {
    every challenge: Challenge { not sitting.complaints.has(challenge) }
  }

  // Nor is the Light Touch withheld from a clerk who found something and drew no complaint.
  claim if seal == :light_touch and sitting.complaints.size == 0 {
    result == any pair: Pair { sitting.uncovered.has(pair) }
  }

  // The Kind Heart is for the most hearts possible, whatever was missed and whoever complained.
  claim if seal == :kind_heart {
    spec brought = sitting.day.applicants.keys().sum(who => hearts_of(sitting.register, who))

    result == (brought == most_hearts(sitting.day))
  }

  proof counting_finds_any_missed(sitting.uncovered.keys(), sitting.day.secrets())
  match seal {
    :sharp_eye => sitting.uncovered.size == sitting.day.secrets().size
    // Nobody complains about a clerk who does nothing, but that earns no seal.
    :light_touch => sitting.complaints.size == 0 and sitting.uncovered.size > 0
    :kind_heart => total_hearts(sitting) == most_hearts(sitting.day)
  }
}

proof fn counting_finds_any_missed(found: [Pair], secrets: [Pair]) {
  require found.all_distinct(pair => pair) and secrets.all_distinct(pair => pair.witch)
  require every pair in found { secrets.has(pair) }
  claim (found.size == secrets.size) == every pair in secrets { found.has(pair) }

  pigeonhole(found, pair => pair, secrets)
  if every pair in secrets { found.has(pair) } { pigeonhole(secrets, pair => pair, found) }
}
