// The clerk's day at the desk so far, and what each move does to it.
import json { Json }
import ./cast { Character, Pair }
import ./day { Day }
import ./judging { judge }
import ./register { Register }
import ./traits { Topic }

pub type Question = habit(Topic) | home

// The clerk puts it to `who` that they caught their habit under this topic from `suspect`.
pub data Challenge { who: Character, topic: Topic, suspect: Character }

// A press on the Scales strikes out some lines and then stamps others, all in one move.
pub data Amendment { struck: List<Pair>, added: List<Pair> }

pub type Move =
  | ask(Character, Question)
  | challenge(Challenge)
  | stamp(Pair)
  | strike(Pair)
  | amend(Amendment)
  | take_back
  | close
  | reopen

Move is Json

// These are the moves that "Take back" undoes, if they changed the register.
pub spec fn Move.is_a_press(self) -> Bool { self is :stamp(_) | :strike(_) | :amend(_) }

pub type Sitting {
  pub readonly day: Day,
  pub readonly asked: Set<(Character, Question)> = Set(),
  pub readonly uncovered: Set<Pair> = Set(),
  pub readonly complaints: Set<Challenge> = Set(),
  pub readonly register: Register = Register(),
  // The register as it stood before each press that can be taken back, with the latest last.
  pub readonly history: List<Register> = [],
  pub readonly is_closed: Bool = false,
}
  // Nobody confesses to a bond that they don't have.
  claim every pair in @uncovered { @day.is_secret(pair) }
  // Only an old pairing or an uncovered new one is registered, so nobody goes home with a stranger.
  claim every pair in @register.pairs { @day.is_on_paper(pair) or @uncovered.has(pair) }
  claim every before in @history {
    every pair in before.pairs { @day.is_on_paper(pair) or @uncovered.has(pair) }
  }
  // Taking back everything leads to the empty register that the day began with.
  claim if @history.is_empty() { @register.pairs.is_empty() } else { @history[0].pairs.is_empty() }

pub fn Sitting.new(take day: Day) -> Sitting {
  claim identical(result.day, day) and not result.is_closed and result.register.pairs.is_empty()
  claim result.asked.size == 0 and result.uncovered.size == 0 and result.complaints.size == 0
  claim not result.can_take_back()

  Sitting { day }
}

pub fn Sitting.has_asked(self, who: Character, question: Question) -> Bool {
  @asked.has((who, question))
}

// The new pair that `who` is in, if it has been uncovered.
pub fn Sitting.confessed_pair(self, who: Character) -> Pair? {
  claim every pair: Pair { (result == pair) == (@uncovered.has(pair) and pair.has(who)) }

  applicant = try @day.applicants.get(who)
  pair = who.paired_with(applicant.bonded)
  if @uncovered.has(pair) { pair } else { none }
}

pub fn Sitting.hidden_bonds(self) -> List<Pair> {
  claim every pair: Pair {
    result.has(pair) == (@day.is_secret(pair) and not @uncovered.has(pair))
  }

  @day.secrets().filter(pair => not @uncovered.has(pair))
}

// A challenge needs a habit that the clerk has noted, and a secret that may still be kept.
pub fn Sitting.can_challenge(self, who: Character, topic: Topic) -> Bool {
  spec is_noted = @asked.has((who, :habit(topic)))
  spec is_borrowed = @day.has(who) and @day.applicant(who).shows(topic) is not none
  claim result == (is_noted and is_borrowed and (every pair in @uncovered { not pair.has(who) }))

  applicant = @day.applicants.get(who) else return false
  @has_asked(who, :habit(topic))
    and applicant.shows(topic) is not none
    and @confessed_pair(who) is none
}

// An old pairing, or a new one that's been uncovered, may be registered if both halves are free.
spec fn Sitting.is_registrable(self, pair: Pair) -> Bool {
  is_old = @day.applicants.get(pair.animal) is some(animal) and animal.on_paper == pair.witch
  is_free = every line in @register.pairs {
    line.witch != pair.witch and line.animal != pair.animal
  }

  (is_old or @uncovered.has(pair)) and is_free
}

pub fn Sitting.can_stamp(self, pair: Pair) -> Bool {
  claim result == @is_registrable(pair)

  @knows_of(pair) and @register.has_room_for(pair)
}

fn Sitting.knows_of(self, pair: Pair) -> Bool { @day.is_on_paper(pair) or @uncovered.has(pair) }

// Each of `added` goes below `lines` in turn, if it's old or uncovered and both halves are free.
pub spec fn Sitting.stamped(self, lines: [Pair], added: [Pair]) -> [Pair] {
  pair = added.last() else return lines
  so_far = @stamped(lines, added[..added.size - 1])
  is_free = every line in so_far { not line.overlaps(pair) }
  if (@day.is_on_paper(pair) or @uncovered.has(pair)) and is_free {
    so_far + [pair]
  } else {
    so_far
  }
}

pub fn Sitting.can_take_back(self) -> Bool {
  // The clerk is never left with lines that can't be taken back.
  claim result or @register.pairs.is_empty()

  not @history.is_empty()
}

// A move that isn't allowed does nothing.
pub fn Sitting.play(edit self, move: Move) {
  spec was = old self
  spec is_open = not was.is_closed

  claim if old @is_closed and move != :reopen { identical(self, old self) }

  // Each move changes only its own part of the sitting.
  claim match move {
    :ask(_, _) => identical(self, Sitting { ..was, asked: @asked })
    :challenge(_) =>
      identical(self, Sitting { ..was, uncovered: @uncovered, complaints: @complaints })
    :stamp(_) | :strike(_) | :amend(_) | :take_back =>
      identical(self, Sitting { ..was, register: @register, history: @history })
    :close => identical(self, Sitting { ..was, is_closed: true })
    :reopen => identical(self, Sitting { ..was, is_closed: false })
  }

  // Whatever the move, no note or confession is ever lost, and no complaint is ever wiped out.
  claim @asked.has_all(was.asked)
  claim @uncovered.has_all(was.uncovered) and @complaints.has_all(was.complaints)

  // A question is noted if it's put to someone in the queue.
  claim if is_open and move is :ask(who, question) {
    every note: (Character, Question) {
      @asked.has(note) == (was.asked.has(note) or (note == (who, question) and @day.has(who)))
    }
  }

  // A challenge brings a confession or else a complaint, and never both.
  claim if is_open and move is :challenge(made) {
    spec is_heard = was.can_challenge(made.who, made.topic)
    spec is_right =
      is_heard and judge(@day.applicant(made.who), made.topic, made.suspect) == :confession

    (every pair: Pair {
      @uncovered.has(pair)
        == (was.uncovered.has(pair) or (is_right and pair == made.who.paired_with(made.suspect)))
    })
      and (every other: Challenge {
        @complaints.has(other)
          == (was.complaints.has(other) or (is_heard and not is_right and other == made))
      })
  }

  // A stamp adds its own line just when that's allowed, and striking out takes only that line.
  claim if is_open and move is :stamp(pair) {
    @register.pairs == was.register.pairs + if was.is_registrable(pair) { [pair] } else { [] }
  }

  claim if is_open and move is :strike(pair) {
    @register.pairs == was.register.pairs.filter(line => line != pair)
  }

  // An amendment is its strikings out and then its stamps, by those same rules.
  claim if is_open and move is :amend(amendment) {
    spec spared = was.register.pairs.filter(line => not amendment.struck.has(line))

    @register.pairs == was.stamped(spared, amendment.added)
  }

  // A press leaves one more thing to take back just when it changed the register.
  claim if move.is_a_press() {
    @history == was.history + if @register == was.register { [] } else { [was.register] }
  }

  // Taking back restores the latest of those, and leaves nothing of its own to take back.
  claim if is_open and move == :take_back {
    if was.can_take_back() { @history + [@register] == was.history } else { identical(self, was) }
  }

  if @is_closed and move != :reopen { return }
  match move {
    :ask(who, question) => if @day.has(who) { @asked.add((who, question)) }
    :challenge(challenge) => @challenge(challenge)
    :stamp(pair) => @amend([], [pair])
    :strike(pair) => @amend([pair], [])
    :amend(amendment) => @amend(amendment.struck, amendment.added)
    :take_back => if @history.pop() is some(before) { @register = before }
    :close => @is_closed = true
    :reopen => @is_closed = false
  }
}

// This is `play` as an expression, which a claim can use.
pub fn Sitting.after(take self, move: Move) -> Sitting {
  @play(move)
  self
}

fn Sitting.challenge(edit self, challenge: Challenge) {
  if not @can_challenge(challenge.who, challenge.topic) { return }

  if judge(@day.applicant(challenge.who), challenge.topic, challenge.suspect) == :confession {
    @uncovered.add(challenge.who.paired_with(challenge.suspect))
  } else {
    @complaints.add(challenge)
  }
}

// Every press that changes the register comes through here, so each can be taken back.
fn Sitting.amend(edit self, struck: [Pair], added: [Pair]) {
  var amended = copy @register
  for at, pair in struck {
    invariant amended.pairs == @register.pairs.filter(line => not struck[..at].has(line))

    amended.strike(pair)
    proof striking_one_more(@register.pairs, struck, at)
  }

  spec spared = amended.pairs
  for at, pair in added {
    invariant amended.pairs == @stamped(spared, added[..at])
    invariant every line in amended.pairs { @knows_of(line) }

    if @knows_of(pair) { amended.enter(pair) }
  }

  if amended != @register { @history.push(replace(edit @register, amended)) }
}

proof fn striking_one_more(lines: [Pair], struck: [Pair], at: Size) {
  require at < struck.size
  claim lines.filter(line => not struck[..at].has(line)).filter(line => line != struck[at])
    == lines.filter(line => not struck[..at + 1].has(line))

  if lines.size > 0 { striking_one_more(lines[..lines.size - 1], struck, at) }
}

// A press that changed the register, and then "Take back", leave the whole day just as it was.
pub proof fn a_press_is_taken_back_whole(start: Sitting, press: Move) {
  require press.is_a_press() and start.after(press).register != start.register

  claim start.after(press).can_take_back()
  claim identical(start.after(press).after(:take_back), start)
}

// A press that left the register as it was leaves nothing more to take back.
pub proof fn an_idle_press_does_not_count(start: Sitting, press: Move) {
  require press.is_a_press() and start.after(press).register == start.register

  claim identical(start.after(press), start)
}
