// The groups of tickets that uncovered bonds link together. Each can be decided by itself.
import ./cast { Character, Pair }
import ./sitting { Sitting }

// Both lists are in ticket order, and a bond goes by its witch's ticket.
pub data Circle { tickets: List<Pair>, bonds: List<Pair> }

pub fn Circle.pairings(self) -> List<Pair> { @tickets + @bonds }

pub fn Circle.people(self) -> List<Character> {
  @tickets.flat_map(pair => [pair.witch, pair.animal])
}

pub fn of(sitting: Sitting) -> List<Circle> {
  // Every ticket is in a circle.
  claim every ticket in sitting.day.queue() {
    any circle in result { circle.tickets.has(ticket) }
  }

  claim every circle in result { is_whole(circle, sitting) }

  queue = sitting.day.queue()
  bonds = queue.filter_map(ticket => sitting.confessed_pair(ticket.witch))
  pairings = queue + bonds

  var circles = List<Circle>()
  for ticket in queue {
    if circles.any(circle => circle.tickets.has(ticket)) { continue }
    linked = linked_to(ticket, pairings)
    circles.push(Circle {
      tickets: queue.filter(pair => linked.has(pair)),
      bonds: bonds.filter(pair => linked.has(pair)),
    })
  }

  circles
}

// A circle has every pairing of its people that's on paper or uncovered, and no other.
pub spec fn is_whole(circle: Circle, sitting: Sitting) -> Bool {
  every pair: Pair {
    spec is_inside = circle.people().has(pair.witch) and circle.people().has(pair.animal)
    spec is_outside = not circle.people().has(pair.witch) and not circle.people().has(pair.animal)

    circle.tickets.has(pair) == (sitting.day.is_on_paper(pair) and is_inside)
      and circle.bonds.has(pair) == (sitting.uncovered.has(pair) and is_inside)
      and (if sitting.day.is_on_paper(pair) or sitting.uncovered.has(pair) {
        is_inside or is_outside
      })
  }
}

// The pairings that can be reached from `start`, by steps to one that shares a half.
fn linked_to(start: Pair, pairings: [Pair]) -> List<Pair> {
  var linked: List<Pair> = [start]
  loop {
    wider = pairings.filter(pair => linked.any(other => other.overlaps(pair)))
    if wider == linked { return linked }
    linked = wider
  }
}

// Its people as they'd stand in a ring, with each next to their partners. If a bond is still
// hidden, the ring has a gap, and goes on from the witch who has no uncovered bond.
pub fn Circle.in_a_ring(self) -> List<Character> {
  var ring = List<Character>(), ticket = @tickets[0]
  for _ in @tickets {
    ring.extend([ticket.witch, ticket.animal])
    bond = @bonds.first_where(it => it.animal == ticket.animal)
    ticket = @tickets.first_where(next => @bonds.first_where(it => it.witch == next.witch) == bond)
      else panic("a bond leads out of the circle")
  }

  ring
}
