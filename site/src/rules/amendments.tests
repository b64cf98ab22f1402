import ./deal
import ./replaying { replay }
import ./samples { all_endings, uncovering }
import ./sitting { Sitting }

fn lines_after(start: Sitting, move: Move) -> List<Pair> { start.after(move).register.pairs }

fn sorted(pairs: [Pair]) -> List<Pair> { pairs.sorted_by(pair => Int(pair.witch)) }

fn is_in(pairs: [Pair], who: Character) -> Bool { pairs.any(pair => pair.has(who)) }

// Every register that these pairings could make, with some or all of the bonds uncovered.
fn all_sittings(number: deal.DayNumber, hidden: Int) -> List<Sitting> {
  day = deal.deal(number)
  found = day.secrets()[hidden..]
  all_endings(replay(day, uncovering(day, found)), day.queue() + found)
}

// These six days have one each of the dealer's shapes of queue.
test "from any register, each press does what it says, and leaves every other line in its place" {
  set_time_limit(120s)
  for start in all_sittings(each(1..=6), each(0, 2)) {
    before = start.register.pairs
    for circle in circles.of(start) {
      others = before.filter(line => not circle.pairings().has(line))
      presses = [
        (as_on_paper(start, circle), circle.tickets),
        (letting_swaps_stand(start, circle), circle.bonds),
      ]

      for (move, wanted) in presses {
        after = lines_after(start, move)
        expect sorted(after) == sorted(others + wanted)
        expect after.filter(line => others.has(line)) == others
      }

      for pair in circle.pairings() {
        after = lines_after(start, choosing(start, pair))
        spared = before.filter(line => not line.has(pair.witch) and not line.has(pair.animal))
        expect after == if before.has(pair) { before } else { spared + [pair] }
        expect left_alone_by(start.register, pair)
          == Character.all.filter(who => is_in(before, who) and not is_in(after, who))
      }
    }
  }
}
