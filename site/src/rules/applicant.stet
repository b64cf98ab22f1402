// One half of a pair in the queue: what their papers say, who they're really bonded to, and which
// habits have leaked across.
import ./cast { Character }
import ./traits { Habit, Topic }

// Which partner a borrowed habit came from.
pub type Source = nobody | bonded | on_paper | earlier

// A borrowed habit isn't stored. Only its source is, so there's no way to make one up.
pub data Applicant {
  who: Character,
  // They come to the desk with this partner, who is a former one if there has been a swap.
  on_paper: Character,
  bonded: Character,
  // A partner from years ago, whom the papers declare.
  earlier: Character? = none,
  // There's a source for each topic, in the topics' order.
  sources: [Source; 3] = [:nobody, :nobody, :nobody],
}

pub fn Applicant.has_swapped(self) -> Bool { @bonded != @on_paper }

// The borrowed habit that comes to light when the clerk looks into this topic.
pub fn Applicant.shows(self, topic: Topic) -> Habit? {
  // Every borrowed habit comes from a real present or former partner.
  claim if result is some(habit) {
    @bonded.has(habit) or @on_paper.has(habit) or (@earlier is some(former) and former.has(habit))
  }

  // A question about fears is never answered with a craving.
  claim if result is some(habit) { habit.topic == topic }

  match @sources[Int(topic)] {
    :nobody => none
    :bonded => @bonded.habit(topic)
    :on_paper => @on_paper.habit(topic)
    :earlier => (try @earlier).habit(topic)
  }
}

// A borrowed habit wears off, unless the present partner keeps it up.
pub fn Applicant.is_fading(self, habit: Habit) -> Bool {
  claim result == (every own in @bonded.habits { own != habit })

  not @bonded.has(habit)
}

// This is the Handbook's promise. The partner on paper is a former one only after a swap.
pub proof fn a_fading_habit_is_a_former_partners(applicant: Applicant, topic: Topic, habit: Habit) {
  require applicant.shows(topic) == habit and applicant.is_fading(habit)
  claim applicant.clue(topic) is none
  claim applicant.alibi(habit) is some(former) and former != applicant.bonded and former.has(habit)
}

// The partner in the papers who has this habit, and so accounts for it.
pub fn Applicant.alibi(self, habit: Habit) -> Character? {
  claim (result is none)
    == not (@on_paper.has(habit) or (@earlier is some(former) and former.has(habit)))
  claim if result is some(partner) {
    partner.has(habit) and (partner == @on_paper or @earlier == partner)
  }

  if @on_paper.has(habit) { return @on_paper }
  former = try @earlier
  if former.has(habit) { former } else { none }
}

// A clue is a borrowed habit that the papers don't account for. The dealer goes by these, so a
// change here would change the days. Which habits bring a confession is up to `judging.judge`.
pub fn Applicant.clue(self, topic: Topic) -> Habit? {
  claim (result is not none) == (@shows(topic) is some(habit) and @alibi(habit) is none)
  claim result is none or result == @shows(topic)

  // A clue never points at someone who is faithful, and it always fits the secret partner.
  claim if result is some(habit) { @bonded != @on_paper and @bonded.has(habit) }

  habit = try @shows(topic)
  if @alibi(habit) is none { habit } else { none }
}

pub fn Applicant.has_clue(self) -> Bool { Topic.all.any(topic => @clue(topic) is not none) }

// Whether all of this applicant's clues could have come from the suspect.
pub fn Applicant.clues_fit(self, suspect: Character) -> Bool {
  claim result
    == every topic: Topic { @clue(topic) is none or @clue(topic) == suspect.habit(topic) }

  Topic.all.all(topic => if @clue(topic) is some(habit) { suspect.has(habit) } else { true })
}

test "a habit from a declared partner is no clue" {
  agatha = Applicant {
    who: :agatha,
    on_paper: :cat,
    bonded: :toad,
    earlier: :hedgehog,
    sources: [:bonded, :bonded, :earlier],
  }

  expect Topic.all.map(topic => agatha.shows(topic)) == [:blinks, :herons, :cream]

  // Cats blink slowly too, so only the herons give her away.
  expect Topic.all.map(topic => agatha.clue(topic)) == [none, :herons, none]
  expect cast.all_of(:animal).filter(who => agatha.clues_fit(who)) == [:toad, :adder]
}
