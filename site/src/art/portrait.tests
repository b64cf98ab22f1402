const manners_css: Str = embed "../../styles/manners.css"

// A portrait's movement is evidence too, so the wrong one would be a false clue.
test "each manner has the movement that its note describes" {
  movements: List<(Habit, Text)> = [
    (:blinks, ".eye \{ animation: slow-blink"),
    (:tilts, ".head \{ animation: tilt"),
    (:twitches, ".nose \{ animation: twitch"),
    (:sways, ".figure \{ animation: sway"),
    (:bobs, ".head \{ animation: bob"),
    (:puffs, ".figure \{ animation: puff"),
    (:hums, ".flourish \{ animation: drift"),
    (:taps, ".figure \{ animation: tap"),
    (:sneezes, ".head \{ animation: sneeze"),
    (:sighs, ".figure \{ animation: sigh"),
    (:arches, ".brow.right \{ animation: arch"),
    (:dozes, ".head \{ animation: nod"),
  ]

  expect movements.map(it => it.0) == Habit.all.filter(habit => habit.topic == :manner)
  for (manner, movement) in movements {
    expect manners_css.contains("[data-manner=\"{manner.name}\"] {movement} ")
  }
}
