test "a year together follows from need and temper" {
  // Gentle Agatha needs a lookout.
  expect hearts(:agatha, :fox) == 4
  expect hearts(:agatha, :cat) == 3
  expect hearts(:agatha, :raven) == 1
  expect hearts(:agatha, :toad) == 0

  // Merry Elspeth gets her lookout too, but the cat can't stand her.
  expect hearts(:elspeth, :cat) == 2

  // Gentle Fenella suits the fox, who carries no messages.
  expect hearts(:fenella, :fox) == 2
  expect hearts_together(Pair { witch: :fenella, animal: :fox }) == 6
}

test "a year alone follows from need and temper too" {
  expect hearts(:griselda, none) == 3
  expect hearts(:hester, none) == 2
  expect hearts(:goose, none) == 2
  expect hearts(:toad, none) == 1
  expect hearts(:rat, none) == 0
  expect hearts_apart(Pair { witch: :griselda, animal: :toad }) == 4
}

test "a swap's motive is the first thing that it mends" {
  expect motive(:agatha, :toad, :fox) == :need
  expect motive(:agatha, :toad, :raven) == :quarrel
  expect motive(:agatha, :cat, :fox) == :kindred
  expect motive(:agatha, :fox, :cat) == :whim
}
