// What each press on the Scales does to the register. A press is one move, which strikes out and
// stamps lines by the desk's own rules.
import ./cast { Character, Pair }
import ./circles { Circle }
import ./register { Register }
import ./sitting { Amendment, Move, Sitting }

spec fn is_offered(sitting: Sitting, pair: Pair) -> Bool {
  not sitting.is_closed and (sitting.day.is_on_paper(pair) or sitting.uncovered.has(pair))
}

// At the end, `people` have just these lines, and everyone else has the lines that they had.
spec fn leaves(start: Sitting, end: Sitting, people: [Character], lines: [Pair]) -> Bool {
  every line: Pair {
    end.register.pairs.has(line)
      == if people.has(line.witch) or people.has(line.animal) {
        lines.has(line)
      } else {
        start.register.pairs.has(line)
      }
  }
}

pub fn choosing(sitting: Sitting, pair: Pair) -> Move {
  claim if is_offered(sitting, pair) {
    leaves(sitting, sitting.after(result), [pair.witch, pair.animal], [pair])
  }

  replacing(sitting, [pair.witch, pair.animal], [pair])
}

// The cost of choosing a pairing, which the Scales show as "Would leave … alone."
pub fn left_alone_by(register: Register, pair: Pair) -> List<Character> {
  claim every who: Character {
    result.has(who)
      == (not pair.has(who)
        and (register.partner_of(pair.witch) == who or register.partner_of(pair.animal) == who))
  }

  [pair.animal, pair.witch]
    .filter_map(who => register.partner_of(who))
    .filter(who => not pair.has(who))
}

// The cost that's shown names everyone who would lose their partner, and nobody else.
pub proof fn the_cost_comes_true(sitting: Sitting, pair: Pair, who: Character) {
  require is_offered(sitting, pair)

  spec before = sitting.register
  spec after = sitting.after(choosing(sitting, pair)).register

  claim left_alone_by(before, pair).has(who)
    == (before.partner_of(who) is not none and after.partner_of(who) is none)

  prove every line: Pair {
    after.pairs.has(line) == (line == pair or (before.pairs.has(line) and not line.overlaps(pair)))
  }

  prove after.pairs.has(pair)
  if before.partner_of(who) is some(partner) {
    spec line = who.paired_with(partner)
    prove before.pairs.has(line)
    prove after.pairs.has(line) == (line == pair or not line.overlaps(pair))
  }
}

pub fn as_on_paper(sitting: Sitting, circle: Circle) -> Move {
  claim if not sitting.is_closed and circles.is_whole(circle, sitting) {
    leaves(sitting, sitting.after(result), circle.people(), circle.tickets)
  }

  prove if not sitting.is_closed and circles.is_whole(circle, sitting) {
    can_all_be_entered(sitting, circle.tickets)
  }

  replacing(sitting, circle.people(), circle.tickets)
}

pub fn letting_swaps_stand(sitting: Sitting, circle: Circle) -> Move {
  claim if not sitting.is_closed and circles.is_whole(circle, sitting) {
    leaves(sitting, sitting.after(result), circle.people(), circle.bonds)
  }

  prove if not sitting.is_closed and circles.is_whole(circle, sitting) {
    can_all_be_entered(sitting, circle.bonds)
  }

  replacing(sitting, circle.people(), circle.bonds)
}

spec fn can_all_be_entered(sitting: Sitting, lines: [Pair]) -> Bool {
  every line in lines {
    is_offered(sitting, line)
      and (every other in lines { other == line or not other.overlaps(line) })
  }
}

// A line that's in the register already keeps its place.
fn replacing(sitting: Sitting, people: [Character], lines: [Pair]) -> Move {
  spec is_possible = not sitting.is_closed
    and can_all_be_entered(sitting, lines)
    and (every line in lines { people.has(line.witch) and people.has(line.animal) })

  claim if is_possible { leaves(sitting, sitting.after(result), people, lines) }

  struck = sitting.register.pairs.filter(
    line => (people.has(line.witch) or people.has(line.animal)) and not lines.has(line)
  )

  added = lines.filter(line => not sitting.register.pairs.has(line))
  spec spared = sitting.register.pairs.filter(line => not struck.has(line))
  proof if is_possible { all_are_stamped(sitting, spared, added) }
  :amend(Amendment { struck, added })
}

proof fn all_are_stamped(sitting: Sitting, spared: [Pair], added: [Pair]) {
  require can_all_be_entered(sitting, added)
  require every line in spared {
    every other in added { not other.overlaps(line) }
  }

  claim every line: Pair {
    sitting.stamped(spared, added).has(line) == (spared.has(line) or added.has(line))
  }

  if added.size > 0 { all_are_stamped(sitting, spared, added[..added.size - 1]) }
}
