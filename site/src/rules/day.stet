// One day's queue. A Day can only be made by `Day.of`, which refuses any that isn't fair.
import ./applicant { Applicant }
import ./cast { Character, Pair }
import ./traits { Topic }

pub type Day { pub readonly applicants: Map<Character, Applicant> }
  // Papers and bonds both join one witch and one animal in the queue, and both halves agree.
  claim every who, applicant in @applicants {
    applicant.who == who and is_matched(@applicants, applicant)
  }
  // Each swap leaves clues, on one half or the other, that fit nobody else in the queue.
  claim every _, applicant in @applicants { is_traceable(@applicants, applicant) }
  // An earlier partner is of the other kind, and isn't in the queue to be named as a suspect.
  claim every who, applicant in @applicants {
    if applicant.earlier is some(former) { former.kind != who.kind and not @applicants.has(former) }
  }

pub fn Day.of(take applicants: Map<Character, Applicant>) -> Day? {
  claim if result is some(day) { identical(day.applicants, applicants) }

  if not applicants.all((who, it) => it.who == who and is_matched(applicants, it)) { return none }
  if not applicants.all((_, it) => is_traceable(applicants, it)) { return none }
  if not applicants.all((_, it) => has_a_possible_past(applicants, it)) { return none }
  Day { applicants }
}

fn is_matched(all: Map<Character, Applicant>, applicant: Applicant) -> Bool {
  on_paper = all.get(applicant.on_paper) else return false
  bonded = all.get(applicant.bonded) else return false

  on_paper.on_paper == applicant.who
    and applicant.on_paper.kind != applicant.who.kind
    and bonded.bonded == applicant.who
    and applicant.bonded.kind != applicant.who.kind
}

fn has_a_possible_past(all: Map<Character, Applicant>, applicant: Applicant) -> Bool {
  former = applicant.earlier else return true
  former.kind != applicant.who.kind and not all.has(former)
}

fn is_traceable(all: Map<Character, Applicant>, applicant: Applicant) -> Bool {
  if not applicant.has_swapped() { return true }
  partner = all.get(applicant.bonded) else return false
  names_partner(all, applicant) or names_partner(all, partner)
}

fn names_partner(all: Map<Character, Applicant>, applicant: Applicant) -> Bool {
  applicant.has_clue()
    and all.all((who, _) => who == applicant.bonded or not applicant.clues_fit(who))
}

pub fn Day.has(self, who: Character) -> Bool { @applicants.has(who) }

pub fn Day.applicant(self, who: Character) -> Applicant {
  require @has(who)

  @applicants.get(who) else panic("they aren't in today's queue")
}

// This and the next look at the witch's side, and their claims at the animal's.
pub fn Day.is_on_paper(self, pair: Pair) -> Bool {
  claim result == (@applicants.get(pair.animal) is some(animal) and animal.on_paper == pair.witch)

  @applicants.get(pair.witch) is some(witch) and witch.on_paper == pair.animal
}

pub fn Day.is_secret(self, pair: Pair) -> Bool {
  claim result
    == (@applicants.get(pair.animal) is some(animal)
      and animal.bonded == pair.witch
      and animal.on_paper != pair.witch)

  @applicants.get(pair.witch) is some(witch) and witch.has_swapped() and witch.bonded == pair.animal
}

// The pairs as their papers have them, in the order that they stand in the queue.
pub fn Day.queue(self) -> List<Pair> {
  claim every pair: Pair { result.has(pair) == @is_on_paper(pair) }

  // Everyone holds a ticket, and no witch holds two.
  claim every who, applicant in @applicants { result.has(who.paired_with(applicant.on_paper)) }
  claim result.all_distinct(pair => pair.witch)

  @witches().map(it => it.who.paired_with(it.on_paper))
}

// The number on the ticket that `who` holds, counting from 1.
pub fn Day.ticket_of(self, who: Character) -> Int {
  claim 1 <= result <= @queue().size and @queue()[result - 1].has(who)

  1 + (@queue().find_where(pair => pair.has(who)) else panic("they aren't in the queue"))
}

// This sorts people by their tickets, with a witch before an animal.
pub fn Day.place_of(self, who: Character) -> (Int, Bool) { (@ticket_of(who), who.kind == :animal) }

// The pairs that have formed on the quiet.
pub fn Day.secrets(self) -> List<Pair> {
  claim every pair: Pair { result.has(pair) == @is_secret(pair) }
  claim result.all_distinct(pair => pair.witch)

  @witches().filter(it => it.has_swapped()).map(it => it.who.paired_with(it.bonded))
}

// The pairs on paper and then the secret ones, whether or not the clerk has uncovered them.
pub fn Day.pairings(self) -> List<Pair> {
  claim every pair: Pair { result.has(pair) == (@is_on_paper(pair) or @is_secret(pair)) }

  @queue() + @secrets()
}

fn Day.witches(self) -> List<Applicant> {
  claim every it in result { it.who.kind == :witch and @applicants.get(it.who) == it }
  claim every who, it in @applicants { who.kind != :witch or result.has(it) }
  claim result.all_distinct(it => it.who)

  @applicants.values().filter(it => it.who.kind == :witch)
}

// Whether the clerk, by questioning `who`, can find habits that their papers don't account for,
// and that nobody in the queue but `partner` has all of.
pub spec fn Day.gives_away(self, who: Character, partner: Character) -> Bool {
  applicant = @applicants.get(who) else return false

  (any topic: Topic { applicant.clue(topic) is not none })
    and (every suspect, _ in @applicants { applicant.clues_fit(suspect) == (suspect == partner) })
}

// The half of a secret pair whose habits give it away. There always is one.
pub fn Day.informant(self, pair: Pair) -> Applicant {
  require @is_secret(pair)
  claim pair.has(result.who) and pair.has(result.bonded) and result == @applicant(result.who)
  claim @gives_away(result.who, result.bonded)

  witch = @applicant(pair.witch)
  if names_partner(@applicants, witch) { witch } else { @applicant(pair.animal) }
}

pub proof fn each_swap_leaves_a_clue(day: Day, pair: Pair) {
  require day.is_secret(pair)
  claim day.gives_away(pair.witch, pair.animal) or day.gives_away(pair.animal, pair.witch)
}
