import ./cast { Pair }
import ./replaying { replay }
import ./samples { challenging, sample_day }

test "the right suspect for a clue brings a confession, for both halves" {
  sitting = replay(sample_day(), challenging(:agatha, :fear, :cat))
  secret = Pair { witch: :agatha, animal: :cat }
  expect sitting.confessed_pair(:agatha) == secret and sitting.confessed_pair(:cat) == secret
  expect sitting.confessed_pair(:toad) is none and sitting.complaints.size == 0
}

test "a fading habit brings a complaint, even with the right suspect" {
  day = sample_day()
  expect judge(day.applicant(:agatha), :appetite, :cat) == :accounted_for(:toad)
  expect judge(day.applicant(:hester), :fear, :cat) == :accounted_for(:goat)

  sitting = replay(day, challenging(:agatha, :appetite, :cat))
  expect sitting.uncovered.size == 0 and sitting.complaints.size == 1
}

test "a habit that the partner on paper has too brings a confession only for a secret partner" {
  day = sample_day()
  expect judge(day.applicant(:agatha), :manner, :cat) == :confession
  expect judge(day.applicant(:agatha), :manner, :adder) == :accounted_for(:toad)
  expect judge(day.applicant(:hester), :manner, :adder) == :accounted_for(:adder)
}

test "the same wrong suspect, named twice, is one complaint" {
  sitting =
    replay(sample_day(), challenging(:bryony, :fear, :adder) + challenging(:bryony, :fear, :adder))
  expect sitting.uncovered.size == 0 and sitting.complaints.size == 1
}

test "a habit can't be challenged before it has been noted" {
  sitting = replay(sample_day(), challenging(:agatha, :fear, :cat)[1..])
  expect sitting.uncovered.size == 0 and sitting.complaints.size == 0
}
