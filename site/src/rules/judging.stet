// How a challenge is answered, and what a clerk who makes one can count on.
import ./applicant { Applicant }
import ./cast { Character }
import ./sitting { Challenge, Move, Sitting }
import ./traits { Habit, Topic }

pub type Verdict = confession | accounted_for(Character) | wrong_suspect

pub fn judge(applicant: Applicant, topic: Topic, suspect: Character) -> Verdict {
  spec shown = applicant.shows(topic)
  spec is_kept_up = shown == applicant.bonded.habit(topic)

  // It takes the secret partner's name, and a habit that isn't fading. The papers don't matter.
  claim (result == :confession)
    == (is_kept_up and suspect == applicant.bonded and suspect != applicant.on_paper)

  // A complaint cites the partner on paper if they have the habit, and else the earlier bond only
  // if the habit is fading.
  claim if result != :confession {
    if shown == applicant.on_paper.habit(topic) {
      result == :accounted_for(applicant.on_paper)
    } else if shown is not none and not is_kept_up {
      applicant.earlier is some(former) and result == :accounted_for(former)
    } else {
      result == :wrong_suspect
    }
  }

  habit = applicant.shows(topic) else return :wrong_suspect
  is_fading = applicant.is_fading(habit)
  if applicant.has_swapped() and suspect == applicant.bonded and not is_fading {
    return :confession
  }

  partner = applicant.alibi(habit) else return :wrong_suspect
  if partner == applicant.on_paper or is_fading { :accounted_for(partner) } else { :wrong_suspect }
}

// Whatever the challenge, nobody says what would mislead the clerk.
pub proof fn no_complaint_misleads(applicant: Applicant, topic: Topic, suspect: Character) {
  require applicant.shows(topic) is not none

  spec verdict = judge(applicant, topic, suspect)

  // An earlier bond is never blamed for a habit that the present partner keeps up.
  claim if verdict is :accounted_for(partner) and partner != applicant.on_paper {
    applicant.shows(topic) != applicant.bonded.habit(topic)
  }

  // Nobody says "We've never met" of their own partner.
  claim verdict != :wrong_suspect or suspect != applicant.bonded
}

// However the day has gone so far, a clue can still be found and followed up.
pub proof fn a_clue_uncovers_its_swap(start: Sitting, who: Character, topic: Topic) {
  require not start.is_closed and start.day.has(who)
  require start.day.applicant(who).clue(topic) is not none

  spec suspect = start.day.applicant(who).bonded
  spec moves = [Move.ask(who, :habit(topic)), Move.challenge(Challenge { who, topic, suspect })]

  claim start.after(moves[0]).after(moves[1]).uncovered.has(who.paired_with(suspect))
}

// However the day has gone so far, a clerk who names the secret partner, for a habit that isn't
// fading, has the confession and no complaint.
pub proof fn a_right_name_is_never_punished(start: Sitting, made: Challenge, habit: Habit) {
  require not start.is_closed and start.has_asked(made.who, :habit(made.topic))
  require start.day.applicants.get(made.who) is some(applicant)
    and applicant.shows(made.topic) == habit
    and not applicant.is_fading(habit)
    and made.suspect == applicant.bonded
    and made.suspect != applicant.on_paper

  spec end = start.after(:challenge(made))

  claim end.uncovered.has(made.who.paired_with(made.suspect))
  claim start.complaints.has_all(end.complaints)
}
