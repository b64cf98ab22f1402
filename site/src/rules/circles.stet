// The groups of tickets that uncovered bonds link together. Each can be decided by itself.
import ./cast { Character, Pair }
import ./day { Day }
import ./sitting { Sitting }

// Both lists are in ticket order, and a bond goes by its witch's ticket.
pub data Circle { tickets: List<Pair>, bonds: List<Pair> }

pub fn Circle.pairings(self) -> List<Pair> { @tickets + @bonds }

pub spec fn Circle.has(self, who: Character) -> Bool {
  any pair in @tickets { pair.has(who) }
}

pub fn Circle.people(self) -> List<Character> {
  claim every who: Character { result.has(who) == @has(who) }

  @tickets.flat_map(pair => [pair.witch, pair.animal])
}

pub fn of(sitting: Sitting) -> List<Circle> {
  // Every ticket is in a circle.
  claim every ticket in sitting.day.queue() {
    any circle in result { circle.tickets.has(ticket) }
  }

  claim every circle in result { is_whole(circle, sitting) }

  queue = sitting.day.queue()
  var circles = List<Circle>()
  for ticket in queue {
    if not circles.any(circle => circle.tickets.has(ticket)) {
      circles.push(around(ticket, sitting))
    }
  }

  circles
}

fn around(ticket: Pair, sitting: Sitting) -> Circle {
  require sitting.day.is_on_paper(ticket)
  claim result.tickets.has(ticket) and is_whole(result, sitting)

  (queue, bonds) = (sitting.day.queue(), uncovered_bonds(sitting))
  linked = linked_to(ticket, queue + bonds)
  circle = Circle {
    tickets: queue.filter(pair => linked.has(pair)),
    bonds: bonds.filter(pair => linked.has(pair)),
  }

  prove every pair: Pair {
    if queue.has(pair) or bonds.has(pair) {
      circle.has(pair.witch) == linked.has(pair) and circle.has(pair.animal) == linked.has(pair)
    }
  } by {
    has_just_the_linked(circle, sitting.day, linked, pair, pair.witch)
    has_just_the_linked(circle, sitting.day, linked, pair, pair.animal)
  }

  circle
}

// Everyone's own ticket shares a half with each of their pairings, so it's linked just if they are.
proof fn has_just_the_linked(circle: Circle, day: Day, linked: [Pair], pair: Pair, who: Character) {
  require pair.has(who) and day.has(who)
  require every ticket: Pair {
    circle.tickets.has(ticket) == (day.is_on_paper(ticket) and linked.has(ticket))
  }

  require every ticket: Pair {
    if day.is_on_paper(ticket) and ticket.overlaps(pair) { linked.has(ticket) == linked.has(pair) }
  }

  claim circle.has(who) == linked.has(pair)

  spec own = who.paired_with(day.applicant(who).on_paper)
  prove day.is_on_paper(own) and own.overlaps(pair)
}

fn uncovered_bonds(sitting: Sitting) -> List<Pair> {
  claim every pair: Pair { result.has(pair) == sitting.uncovered.has(pair) }

  sitting.day.secrets().filter(pair => sitting.uncovered.has(pair))
}

// A circle has every pairing of its people that's on paper or uncovered, and no other.
pub spec fn is_whole(circle: Circle, sitting: Sitting) -> Bool {
  every pair: Pair {
    spec is_inside = circle.has(pair.witch) and circle.has(pair.animal)
    spec is_outside = not circle.has(pair.witch) and not circle.has(pair.animal)

    circle.tickets.has(pair) == (sitting.day.is_on_paper(pair) and is_inside)
      and circle.bonds.has(pair) == (sitting.uncovered.has(pair) and is_inside)
      and (if sitting.day.is_on_paper(pair) or sitting.uncovered.has(pair) {
        is_inside or is_outside
      })
  }
}

// The pairings that can be reached from `start`, by steps to one that shares a half.
fn linked_to(start: Pair, pairings: [Pair]) -> List<Pair> {
  require pairings.has(start)
  claim result.has(start)
  claim every pair in result { pairings.has(pair) }
  claim every pair in pairings {
    every other in result { result.has(pair) or not other.overlaps(pair) }
  }

  var linked: List<Pair> = [start]
  loop {
    wider = pairings.filter(pair => linked.any(other => other.overlaps(pair)))
    if wider == linked { return linked }
    linked = wider
  }
}

// Its people as they'd stand in a ring, with each next to their partners. If a bond is still
// hidden, the ring has a gap, and goes on from the witch who has no uncovered bond.
pub fn Circle.in_a_ring(self) -> List<Character> {
  var ring = List<Character>(), ticket = @tickets[0]
  for _ in @tickets {
    ring.extend([ticket.witch, ticket.animal])
    bond = @bonds.first_where(it => it.animal == ticket.animal)
    ticket = @tickets.first_where(next => @bonds.first_where(it => it.witch == next.witch) == bond)
      else panic("a bond leads out of the circle")
  }

  ring
}
