test "one habit leaves two suspects, and they're of one kind" {
  for habit in Habit.all {
    owners = Character.all.filter(who => who.has(habit))
    expect owners.size == 2 and owners[0].kind == owners[1].kind
  }
}

test "two habits leave only one suspect" {
  for who in Character.all {
    for other in Character.all {
      expect who == other or who.habits.count(habit => other.has(habit)) <= 1
    }
  }
}

test "half of the other kind can meet anyone's need" {
  for who in Character.all {
    helpers = Character.all.filter(other => other.gifts.has(who.need))
    expect helpers.size == 6 and helpers.all(other => other.kind != who.kind)
  }
}

expect Character.toad.habit(:manner) == :blinks and Character.toad.habit(:fear) == :herons
expect Character.toad.paired_with(:agatha) == Pair { witch: :agatha, animal: :toad }
