// What each press on the Scales does to the register. A press is a run of the desk's own moves, so
// it can break no rule that they keep, and it's saved as they are.
import ./cast { Character, Pair }
import ./circles { Circle }
import ./register { Register }
import ./sitting { Move }

pub fn choosing(register: Register, pair: Pair) -> List<Move> {
  replacing(register, [pair.witch, pair.animal], [pair])
}

// Those who would lose their partner to this pairing.
pub fn left_alone_by(register: Register, pair: Pair) -> List<Character> {
  [pair.animal, pair.witch]
    .filter_map(who => register.partner_of(who))
    .filter(who => not pair.has(who))
}

pub fn as_on_paper(register: Register, circle: Circle) -> List<Move> {
  replacing(register, circle.people(), circle.tickets)
}

pub fn letting_swaps_stand(register: Register, circle: Circle) -> List<Move> {
  replacing(register, circle.people(), circle.bonds)
}

// Leaves these people with just these lines. One that's in the register already keeps its place.
fn replacing(register: Register, people: [Character], lines: [Pair]) -> List<Move> {
  struck = register.pairs.filter(
    line => (people.has(line.witch) or people.has(line.animal)) and not lines.has(line)
  )

  added = lines.filter(line => not register.pairs.has(line))
  struck.map(line => Move.strike(line)) + added.map(line => Move.stamp(line))
}
