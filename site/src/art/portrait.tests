import test_tabs { css }
import ../rules/deal
import ../screens/clerk { open_after }
import ../words/names { name }

const manners_css: Str = embed "../../styles/manners.css"

// A portrait's movement is evidence too, so the wrong one would be a false clue.
test "each manner has the movement that its note describes" {
  movements: List<(Habit, Text)> = [
    (:blinks, ".eye \{ animation: slow-blink"),
    (:tilts, ".head \{ animation: tilt"),
    (:twitches, ".nose \{ animation: twitch"),
    (:sways, ".figure \{ animation: sway"),
    (:bobs, ".head \{ animation: bob"),
    (:puffs, ".figure \{ animation: puff"),
    (:hums, ".flourish \{ animation: drift"),
    (:taps, ".figure \{ animation: tap"),
    (:sneezes, ".head \{ animation: sneeze"),
    (:sighs, ".figure \{ animation: sigh"),
    (:arches, ".brow.right \{ animation: arch"),
    (:dozes, ".head \{ animation: nod"),
  ]

  expect movements.map(it => it.0) == Habit.all.filter(habit => habit.topic == :manner)
  for (manner, movement) in movements {
    expect manners_css.contains("[data-manner=\"{manner.name}\"] {movement} ")
  }
}

test "everyone is drawn as themselves, with every part that a manner moves" with test_tabs {
  var seen = Set<Character>()
  for number in 1..=12 {
    tab = open_after(number, [:close])
    for who in deal.deal(number).applicants.keys().filter(it => not seen.has(it)) {
      head = "[aria-label='Letter from {name(who)}'] .figure .head"
      expect tab.attribute(css(head), "data-drawing") == who.name
      expect [".eye", ".nose", ".brow.right"].map(part => tab.count(css("{head} {part}")))
        == [2, 1, 1]
      seen.add(who)
    }

    tab.close()
  }

  expect seen.size == Character.all.size
}
