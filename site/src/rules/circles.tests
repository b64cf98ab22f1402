import ./deal
import ./replaying { replay }
import ./samples { uncovering }

test "only uncovered bonds link tickets" {
  day = deal.deal(1)
  bond = Pair { witch: :griselda, animal: :toad }
  circles = of(replay(day, uncovering(day, [bond])))
  expect circles.map(circle => circle.tickets.map(pair => day.ticket_of(pair.witch)))
    == [[1], [2, 5], [3], [4], [6]]
  expect circles.map(circle => circle.bonds) == [[], [bond], [], [], []]
}

// This finds the circles another way, by giving linked tickets the lowest of their numbers.
fn merged(queue: [Pair], bonds: [Pair]) -> List<Circle> {
  var lowest = List.filled_by(queue.size, at => at)
  for bond in bonds {
    hers = lowest[queue.find_where(it => it.witch == bond.witch) else panic("she has no ticket")]
    its = lowest[queue.find_where(it => it.animal == bond.animal) else panic("it has no ticket")]
    lowest = lowest.map(at => if at == hers or at == its { min(hers, its) } else { at })
  }

  places = List.filled_by(queue.size, at => at)
  places.filter(first => lowest[first] == first).map(first => {
    tickets = places.filter(at => lowest[at] == first).map(at => queue[at])
    Circle { tickets, bonds: tickets.flat_map(it => bonds.filter(bond => bond.witch == it.witch)) }
  })
}

fn is_a_ring(circle: Circle) -> Bool {
  ring = circle.in_a_ring()
  neighbors = List.filled_by(ring.size, at => ring[at].paired_with(ring[(at + 1) % ring.size]))
  ring.sorted_by(who => Int(who)) == circle.people().sorted_by(who => Int(who))
    and circle.pairings().all(pair => neighbors.has(pair))
}

// The model is told only the queue and what was uncovered, so no hidden bond can shape a circle.
test "the circles are right on every day, whichever bonds have been uncovered" {
  set_time_limit(120s)
  for number in 1..=deal.last_day {
    day = deal.deal(number)
    var choices: List<List<Pair>> = [[]]
    for bond in day.secrets() { choices.append(choices.map(found => [bond] + found)) }

    for found in choices {
      circles = of(replay(day, uncovering(day, found)))
      expect circles == merged(day.queue(), found)
      expect circles.all(is_a_ring)
    }
  }
}
