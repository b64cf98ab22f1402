import ./deal
import ./replaying { replay }
import ./samples { all_endings, challenging, challenging_each_clue, sample_day, stamping }
import ./sitting { Move }

// This goes on challenging a pair who have confessed, which must bring no complaint.
fn following_every_clue(day: Day) -> List<Move> {
  day.applicants.values().flat_map(it => challenging_each_clue(it, it.bonded))
}

test "those who are left out of the register write alone" {
  day = sample_day()
  done = replay(day, following_every_clue(day) + [:stamp(Pair { witch: :agatha, animal: :cat })])
  expect households(done).map(home => (home.writer, home.partner, home.hearts())) == [
    (:agatha, :cat, 6), (:toad, none, 1), (:bryony, none, 1), (:hester, none, 2), (:adder, none, 2),
  ]

  expect total_hearts(done) == 12
}

test "the seals are earned separately" {
  day = sample_day()
  stamps = stamping(day.secrets() + [day.queue()[2]])
  perfect = replay(day, following_every_clue(day) + stamps)

  // Agatha and the cat have 6 hearts, Bryony and the toad 4, and Hester and the adder 8.
  expect most_hearts(day) == 18
  expect Seal.all.map(seal => has_earned(perfect, seal)) == [true, true, true]
  expect Seal.all.map(seal => has_earned(Sitting(day), seal)) == [false, false, false]

  rude = replay(day, following_every_clue(day) + challenging(:hester, :fear, :cat))
  expect Seal.all.map(seal => has_earned(rude, seal)) == [true, false, false]
}

test "one confession and no complaint earns the Light Touch alone" {
  day = sample_day()
  partway = replay(day, following_every_clue(day)[..2])
  expect partway.uncovered.size == 1
  expect Seal.all.map(seal => has_earned(partway, seal)) == [false, true, false]
}

test "the most hearts are what the best of all possible stampings brings" {
  day = deal.deal(each(1..=12))
  start = replay(day, following_every_clue(day))
  pairs = day.pairings()

  var best = 0
  for choice in 0..(1 << pairs.size) {
    var done = copy start
    for i, pair in pairs {
      if ((choice >> i) & 1) == 1 { done.play(:stamp(pair)) }
    }

    best = max(best, total_hearts(done))
  }

  expect most_hearts(day) == best
}

test "on every day, the Kind Heart is for the best register and not the next best" {
  set_time_limit(120s)
  for number in 1..=deal.last_day {
    day = deal.deal(number)
    endings = all_endings(replay(day, following_every_clue(day)), day.pairings())

    // This counts one by one, where the report counts by households.
    totals = endings.map(
      it => day.applicants.keys().sum(who => fortune.hearts(who, it.register.partner_of(who)))
    )

    expect endings.map(total_hearts) == totals
    expect totals.max() == most_hearts(day)

    ranks = List.filled_by(totals.size, i => i).sorted_by(i => -totals[i])
    (best, runner_up) = (ranks[0], ranks[totals.count(total => total == totals[ranks[0]])])
    expect has_earned(endings[best], :kind_heart)
      and not has_earned(endings[runner_up], :kind_heart)
  }
}
