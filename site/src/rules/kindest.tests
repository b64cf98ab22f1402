import ./deal
import ./outcome
import ./replaying { replay }
import ./samples { all_endings, stamping, uncovering }
import ./sitting { Move }

fn distance(one: Sitting, other: Sitting) -> Int {
  (these, those) = (one.register.pairs, other.register.pairs)
  these.count(pair => not those.has(pair)) + those.count(pair => not these.has(pair))
}

// Follows the advice at the desk, and compares where it leads with every ending that the day has.
fn check_advice(present: Sitting, best_endings: [Sitting]) {
  day = present.day
  given = advice(present)
  expect (given is none) == outcome.has_earned(present, :kind_heart)
  Advice { struck, added, differences } = given else return

  var end = copy present
  for move in struck.map(pair => Move.strike(pair)) + stamping(added) { end.play(move) }
  expect outcome.total_hearts(end) == outcome.most_hearts(day)
  expect struck.size + added.size == best_endings.map(it => distance(present, it)).min()

  for who, _ in day.applicants {
    before = fortune.hearts(who, present.register.partner_of(who))
    after = fortune.hearts(who, end.register.partner_of(who))
    expect differences.filter(it => it.who == who)
      == if before == after { [] } else { [Difference { who, before, after }] }
  }
}

test "on every day, the advice leads to the most hearts possible by the fewest changes" {
  set_time_limit(120s)
  for number in 1..=deal.last_day {
    day = deal.deal(number)
    endings = all_endings(replay(day, uncovering(day, day.secrets())), day.pairings())
    most = outcome.most_hearts(day)
    best_endings = endings.filter(it => outcome.total_hearts(it) == most)

    // Besides the best, this tries the empty register and a spread of others.
    for at in 0..endings.size by 97 { check_advice(endings[at], best_endings) }
    for ending in best_endings { check_advice(ending, best_endings) }
  }
}
