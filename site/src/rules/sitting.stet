// The clerk's day at the desk: what has been asked, uncovered and registered so far.
import json { Json }
import ./applicant { Applicant }
import ./cast { Character, Pair }
import ./day { Day }
import ./register { Register }
import ./traits { Topic }

pub type Question = habit(Topic) | home

// The clerk puts it to `who` that they caught their habit under this topic from `suspect`.
pub data Challenge { who: Character, topic: Topic, suspect: Character }

pub type Verdict = confession | accounted_for(Character) | wrong_suspect

pub type Move =
  | ask(Character, Question)
  | challenge(Challenge)
  | stamp(Pair)
  | strike(Pair)
  | close
  | reopen

Move is Json

pub type Sitting {
  pub readonly day: Day,
  pub readonly asked: Set<(Character, Question)> = Set(),
  pub readonly uncovered: Set<Pair> = Set(),
  pub readonly complaints: Set<Challenge> = Set(),
  pub readonly register: Register = Register(),
  pub readonly is_closed: Bool = false,
}
  // Nobody confesses to a bond that they don't have.
  claim every pair in @uncovered { @day.is_secret(pair) }
  // Only an old pairing or an uncovered new one is registered, so nobody goes home with a stranger.
  claim every pair in @register.pairs { @day.is_on_paper(pair) or @uncovered.has(pair) }

pub fn Sitting.new(take day: Day) -> Sitting { Sitting { day } }

pub fn judge(applicant: Applicant, topic: Topic, suspect: Character) -> Verdict {
  claim (result == :confession)
    == (applicant.clue(topic) is not none and suspect == applicant.bonded)

  habit = applicant.shows(topic) else return :wrong_suspect
  if applicant.alibi(habit) is some(partner) { return :accounted_for(partner) }
  if suspect == applicant.bonded { :confession } else { :wrong_suspect }
}

pub fn Sitting.has_asked(self, who: Character, question: Question) -> Bool {
  @asked.has((who, question))
}

// The new pair that `who` is in, if it has been uncovered.
pub fn Sitting.confessed_pair(self, who: Character) -> Pair? {
  applicant = try @day.applicants.get(who)
  pair = who.paired_with(applicant.bonded)
  if @uncovered.has(pair) { pair } else { none }
}

// A challenge needs a habit that the clerk has noted, and a secret that may still be kept.
pub fn Sitting.can_challenge(self, who: Character, topic: Topic) -> Bool {
  applicant = @day.applicants.get(who) else return false
  @has_asked(who, :habit(topic))
    and applicant.shows(topic) is not none
    and @confessed_pair(who) is none
}

pub fn Sitting.can_stamp(self, pair: Pair) -> Bool {
  (@day.is_on_paper(pair) or @uncovered.has(pair)) and @register.has_room_for(pair)
}

// A move that isn't allowed does nothing.
pub fn Sitting.play(edit self, move: Move) {
  claim identical(@day, old @day)
  claim if old @is_closed and move != :reopen { identical(self, old self) }
  claim if move is :stamp(pair) and not old @is_closed and old @can_stamp(pair) {
    @register.pairs == old @register.pairs + [pair]
  }

  if @is_closed and move != :reopen { return }
  match move {
    :ask(who, question) => if @day.has(who) { @asked.add((who, question)) }
    :challenge(challenge) => @challenge(challenge)
    :stamp(pair) => if @can_stamp(pair) { @register.enter(pair) }
    :strike(pair) => @register.strike(pair)
    :close => @is_closed = true
    :reopen => @is_closed = false
  }
}

fn Sitting.challenge(edit self, challenge: Challenge) {
  if not @can_challenge(challenge.who, challenge.topic) { return }

  if judge(@day.applicant(challenge.who), challenge.topic, challenge.suspect) == :confession {
    @uncovered.add(challenge.who.paired_with(challenge.suspect))
  } else {
    @complaints.add(challenge)
  }
}

pub fn replay(take day: Day, moves: [Move]) -> Sitting {
  var sitting = Sitting(day)
  for move in moves { sitting.play(move) }
  sitting
}

// However the day has gone so far, a clue can still be found and followed up.
pub proof fn a_clue_uncovers_its_swap(start: Sitting, who: Character, topic: Topic) {
  require not start.is_closed and start.day.has(who)
  require start.day.applicant(who).clue(topic) is not none

  spec suspect = start.day.applicant(who).bonded
  spec moves = [Move.ask(who, :habit(topic)), Move.challenge(Challenge { who, topic, suspect })]

  claim start.after(moves[0]).after(moves[1]).uncovered.has(who.paired_with(suspect))
}

// This is `play` as an expression, which a claim can use.
pub fn Sitting.after(take self, move: Move) -> Sitting {
  @play(move)
  self
}
