// Deals each day's queue from its number. This only proposes days, and `Day.of` decides.
// Saved games rely on every draw here staying as it is: see published.tests.
import random { Rng }
import ./applicant { Applicant, Source }
import ./cast { Character, Pair }
import ./day { Day }
import ./fortune

pub const last_day = 365

pub type DayNumber = Int where 1 <= it <= last_day, "Choose a day from 1 to 365."

// A ring is a group of pairs in which each witch has taken the next one's animal. A faithful pair
// is a ring of one.
table ring_sizes(shape: Int) -> List<Int> {
  1    => [2, 2, 1, 1]
  2    => [3, 2, 1]
  3    => [2, 2, 1, 1, 1]
  4    => [2, 3, 1, 1]
  5    => [2, 2, 2, 1]
  else => [4, 2, 1]
}

// How many witches, and how many animals, declare an earlier partner.
const with_a_past = 3

data Ring { pairs: List<Pair> }

fn Ring.bonds(self) -> List<Pair> {
  List.filled_by(@pairs.size, i => Pair {
    ..@pairs[i],
    animal: @pairs[(i + 1) % @pairs.size].animal,
  })
}

fn Ring.gain(self) -> Int {
  @bonds().sum(fortune.hearts_together) - @pairs.sum(fortune.hearts_together)
}

fn Ring.applicants(self) -> List<Applicant> {
  bonds = @bonds()
  var all = List<Applicant>()
  for i, pair in @pairs {
    new_witch = @pairs[(i + @pairs.size - 1) % @pairs.size].witch
    all.push(Applicant { who: pair.witch, on_paper: pair.animal, bonded: bonds[i].animal })
    all.push(Applicant { who: pair.animal, on_paper: pair.witch, bonded: new_witch })
  }

  all
}

// A faithful pair is better off together, and someone in each swap had a real reason for it.
fn Ring.is_believable(self) -> Bool {
  if @pairs is [pair] {
    return fortune.hearts_together(pair) > max(3, fortune.hearts_apart(pair))
  }

  @applicants().any(it => fortune.motive(it.who, it.on_paper, it.bonded) != :whim)
}

pub fn deal(number: DayNumber) -> Day {
  var rng = random.new(number)
  loop {
    rings = draw_rings(edit rng, ring_sizes(number % 6))

    // One swap is for the better and one for the worse, so that there's something to decide.
    if rings[0].gain() <= 0 or rings[1].gain() >= 0 { continue }
    if not rings.all(ring => ring.is_believable()) { continue }

    var applicants = line_up(edit rng, rings)
    add_pasts(edit rng, edit applicants)
    for edit applicant in applicants { applicant.sources = draw_sources(edit rng, applicant) }
    if Day.of(Map.of(applicants, it => (it.who, it))) is some(day) { return day }
  }
}

fn draw_rings(edit rng: Rng, sizes: [Int]) -> List<Ring> {
  var witches = rng.sample(cast.all_of(:witch), sizes.sum())
  var animals = rng.sample(cast.all_of(:animal), sizes.sum())
  var rings = List<Ring>()
  for size in sizes {
    rings.push(Ring {
      pairs: List.filled_by(size, _ => witches.remove(0).paired_with(animals.remove(0))),
    })
  }

  rings
}

// Shuffles the queue, so that those who have swapped don't stand together.
fn line_up(edit rng: Rng, rings: [Ring]) -> List<Applicant> {
  var applicants = rings.flat_map(ring => ring.applicants())
  rng.shuffle(edit applicants)
  applicants
}

// An earlier partner is someone from the cast who isn't in today's queue.
fn add_pasts(edit rng: Rng, edit applicants: List<Applicant>) {
  for kind in cast.Kind.all {
    absent = cast.all_of(kind).filter(who => applicants.all(it => it.who != who))
    others = List.filled_by(applicants.size, i => i).filter(i => applicants[i].who.kind != kind)
    formers = rng.sample(absent, with_a_past)
    for i, place in rng.sample(others, with_a_past) { applicants[place].earlier = formers[i] }
  }
}

fn draw_sources(edit rng: Rng, applicant: Applicant) -> [Source; 3] {
  var sources: [Source; 3] = [
    if rng.below(4) == 0 { :on_paper } else { :bonded },
    if rng.below(2) == 0 { :on_paper } else { :bonded },
    if applicant.earlier is none { :nobody } else { :earlier },
  ]

  rng.shuffle(edit sources)
  sources
}
