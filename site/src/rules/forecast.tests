import ./cast { Pair }
import ./replaying { replay }
import ./samples { asking_about_home, sample_day, uncovering }
import ./sitting { Move }

fn after_asking(people: [Character]) -> Sitting { replay(sample_day(), asking_about_home(people)) }

fn ends(forecast: Forecast) -> (Int, Int) { (forecast.low, forecast.high) }

test "a forecast narrows as each half is asked about home" {
  // Gentle Agatha needs a lookout, which the cat is and the toad isn't.
  partners: List<Character?> = [:cat, :toad, none]
  stages: List<(List<Character>, List<(Int, Int)>)> = [
    ([], [(0, 4), (0, 4), (0, 3)]),
    ([:cat, :toad], [(0, 4), (0, 4), (0, 3)]),
    ([:agatha], [(2, 4), (0, 2), (0, 0)]),
    ([:agatha, :cat], [(3, 3), (0, 2), (0, 0)]),
    ([:agatha, :cat, :toad], [(3, 3), (0, 0), (0, 0)]),
  ]

  for (asked, expected) in stages {
    expect partners.map(partner => ends(for_one(after_asking(asked), :agatha, partner))) == expected
  }
}

test "the day's forecast adds up the lows and the highs, for the register as it stands" {
  var sitting = after_asking([:agatha, :hester, :adder])
  expect ends(for_the_day(sitting)) == (0 + 2 + 2, 0 + 2 + 2 + 3 * 3)

  sitting.play(:stamp(Pair { witch: :hester, animal: :adder }))
  sitting.play(:stamp(Pair { witch: :agatha, animal: :toad }))
  expect ends(for_the_day(sitting)) == (8, 8 + 2 + 4 + 2 * 3)
}

test "confessions and letters tell a forecast nothing" {
  day = sample_day()
  moves = uncovering(day, day.secrets()) + [Move.close, :reopen]
  expect ends(for_the_day(replay(day, moves))) == (0, 18)
}
