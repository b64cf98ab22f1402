import ../rules/cast { Character }

// The words by which a player knows each habit, in an answer or in a note. They're chosen by
// reading, so choose again if a line is rewritten.
fn telltales(habit: Habit) -> List<Text> {
  match habit {
    :blinks => ["blinks", "eyes close"]
    :tilts => ["cocks the head", "head tips"]
    :twitches => ["nose"]
    :sways => ["sway"]
    :bobs => ["up and down", "up, down"]
    :puffs => ["puffs", "swells"]
    :hums => ["hymn"]
    :taps => ["tap"]
    :sneezes => ["sneeze"]
    :sighs => ["sigh"]
    :arches => ["arches", "eyebrow"]
    :dozes => ["nods off", "snore"]
    :cartwheels => ["carts"]
    :moths => ["moth"]
    :mice => ["mice", "mouse"]
    :paper => ["craves paper", "paper."]
    else => [habit.name]
  }
}

fn habits_told_by(words: Str) -> List<Habit> {
  Habit.all.filter(habit => telltales(habit).any(word => words.lower_ascii().contains(word)))
}

// Someone who has caught all of `owner`'s habits, and is now bonded to `bonded`.
fn borrower(owner: Character, bonded: Character) -> Applicant {
  who: Character = if owner.kind == :witch { :toad } else { :agatha }
  Applicant { who, on_paper: owner, bonded, sources: [:on_paper, :on_paper, :on_paper] }
}

test "a label names its own habit and no other" {
  for habit in Habit.all {
    expect habits_told_by(habit.label) == [habit]
    expect habit.label.starts_with("dreads ") == (habit.topic == :fear)
    expect habit.label.starts_with("craves ") == (habit.topic == :appetite)
  }
}

test "an answer tells of the borrowed habit and no other, and says just when it's fading" {
  for owner in Character.all {
    for bonded in cast.all_of(owner.kind) {
      for habit in owner.habits {
        answer = account(borrower(owner, bonded), habit.topic)
        expect habits_told_by(answer) == [habit]
        expect answer.contains("fading") == not bonded.habits.has(habit)
      }
    }
  }
}

test "with nothing borrowed, an answer says so and tells of no habit" {
  plain = Applicant { who: :agatha, on_paper: :toad, bonded: :cat }
  expect account(plain, :manner).contains("see nothing borrowed")
  expect account(plain, :fear).starts_with("Only the one in my papers")
  expect account(plain, :appetite).starts_with("Just my usual")
  expect Topic.all.all(topic => habits_told_by(account(plain, topic)).is_empty())
}
