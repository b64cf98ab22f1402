// A small day, made by hand, and some runs of moves, for other tests to share.
import ./applicant { Applicant }
import ./cast { Character, Pair }
import ./day { Day }
import ./sitting { Challenge, Move, Sitting }
import ./traits { Topic }

// Agatha and Bryony have traded the toad and the cat. Hester is faithful to her adder, though she
// still has a habit of a goat that she once kept.
pub fn sample_applicants() -> Map<Character, Applicant> {
  applicants = [
    Applicant {
      who: :agatha,
      on_paper: :toad,
      bonded: :cat,
      sources: [:bonded, :bonded, :on_paper],
    },
    Applicant {
      who: :toad,
      on_paper: :agatha,
      bonded: :bryony,
      sources: [:nobody, :bonded, :nobody],
    },
    Applicant { who: :bryony, on_paper: :cat, bonded: :toad, sources: [:nobody, :bonded, :nobody] },
    Applicant { who: :cat, on_paper: :bryony, bonded: :agatha },
    Applicant {
      who: :hester,
      on_paper: :adder,
      bonded: :adder,
      earlier: :goat,
      sources: [:bonded, :earlier, :nobody],
    },
    Applicant { who: :adder, on_paper: :hester, bonded: :hester },
  ]

  Map.of(applicants, it => (it.who, it))
}

pub fn sample_day() -> Day {
  Day.of(sample_applicants()) else panic("the sample isn't fair")
}

pub fn asking_about_home(people: [Character]) -> List<Move> {
  people.map(who => Move.ask(who, :home))
}

pub fn stamping(pairs: [Pair]) -> List<Move> { pairs.map(pair => Move.stamp(pair)) }

// A habit has to be asked about before it can be challenged.
pub fn challenging(who: Character, topic: Topic, suspect: Character) -> List<Move> {
  [:ask(who, :habit(topic)), :challenge(Challenge { who, topic, suspect })]
}

pub fn challenging_each_clue(applicant: Applicant, suspect: Character) -> List<Move> {
  clues = Topic.all.filter(topic => applicant.clue(topic) is not none)
  clues.flat_map(topic => challenging(applicant.who, topic, suspect))
}

// Asks about one clue to each of these bonds, and names the right partner.
pub fn uncovering(day: Day, bonds: [Pair]) -> List<Move> {
  bonds.flat_map(bond => {
    informant = day.informant(bond)
    challenging_each_clue(informant, informant.bonded)[..2]
  })
}

// Every way that the day could end, by stamping any of the pairs.
pub fn all_endings(start: Sitting, pairs: [Pair]) -> List<Sitting> {
  var endings: List<Sitting> = [start]
  for pair in pairs {
    stamped = endings.filter(it => it.can_stamp(pair)).map(it => it.after(:stamp(pair)))
    endings.append(stamped)
  }

  endings
}
