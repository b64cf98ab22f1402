import ./samples { challenging, sample_day }

const on_paper = Pair { witch: :agatha, animal: :toad }
const secret = Pair { witch: :agatha, animal: :cat }

test "the right suspect for a clue brings a confession, for both halves" {
  sitting = replay(sample_day(), challenging(:agatha, :fear, :cat))
  expect sitting.confessed_pair(:agatha) == secret and sitting.confessed_pair(:cat) == secret
  expect sitting.confessed_pair(:toad) is none and sitting.complaints.size == 0
}

test "a fading habit brings a complaint, even with the right suspect" {
  day = sample_day()
  expect judge(day.applicant(:agatha), :appetite, :cat) == :accounted_for(:toad)
  expect judge(day.applicant(:hester), :fear, :cat) == :accounted_for(:goat)

  sitting = replay(day, challenging(:agatha, :appetite, :cat))
  expect sitting.uncovered.size == 0 and sitting.complaints.size == 1
}

test "a habit that the partner on paper has too brings a confession only for a secret partner" {
  day = sample_day()
  expect judge(day.applicant(:agatha), :manner, :cat) == :confession
  expect judge(day.applicant(:agatha), :manner, :adder) == :accounted_for(:toad)
  expect judge(day.applicant(:hester), :manner, :adder) == :accounted_for(:adder)
}

test "the same wrong suspect, named twice, is one complaint" {
  sitting =
    replay(sample_day(), challenging(:bryony, :fear, :adder) + challenging(:bryony, :fear, :adder))
  expect sitting.uncovered.size == 0 and sitting.complaints.size == 1
}

test "a habit can't be challenged before it has been noted" {
  sitting = replay(sample_day(), challenging(:agatha, :fear, :cat)[1..])
  expect sitting.uncovered.size == 0 and sitting.complaints.size == 0
}

test "a new pairing is registered only once it's uncovered, and both halves are free" {
  var sitting = replay(sample_day(), [:stamp(secret), :stamp(on_paper)])
  for move in challenging(:agatha, :fear, :cat) + [:stamp(secret)] { sitting.play(move) }
  expect sitting.register.pairs == [on_paper]

  sitting.play(:strike(on_paper))
  sitting.play(:stamp(secret))
  expect sitting.register.pairs == [secret]
}

test "an amendment strikes out first, and then stamps only what the desk could" {
  faithful = Pair { witch: :hester, animal: :adder }
  hidden = Pair { witch: :bryony, animal: :toad }
  amendment = Amendment {
    struck: [on_paper],
    added: [secret, on_paper, hidden, faithful, faithful],
  }

  moves = challenging(:agatha, :fear, :cat) + [:stamp(on_paper), :amend(amendment)]
  expect replay(sample_day(), moves).register.pairs == [secret, faithful]
}

test "nothing is stamped while the office is closed" {
  expect replay(sample_day(), [:close, :stamp(on_paper)]).register.pairs == []
  expect replay(sample_day(), [:close, :reopen, :stamp(on_paper)]).register.pairs == [on_paper]
}

test "a move that changed nothing isn't a press to take back" {
  idle = each(
    Move.stamp(on_paper),
    Move.stamp(secret),
    Move.strike(secret),
    Move.amend(Amendment { struck: [], added: [] }),
    Move.amend(Amendment { struck: [on_paper], added: [on_paper] }),
  )

  sitting = replay(sample_day(), [:stamp(on_paper), idle, :take_back])
  expect sitting.register.pairs == [] and not sitting.can_take_back()
}

test "nothing is taken back while the office is closed, or before the first press" {
  moves: List<Move> = [:take_back, :stamp(on_paper), :close, :take_back]
  expect replay(sample_day(), moves).register.pairs == [on_paper]
  expect replay(sample_day(), moves + [:reopen, :take_back]).register.pairs == []
}

test "no moves at all, as from a damaged save, can cause a panic" (moves: List<Move>) {
  expect replay(sample_day(), moves).register.pairs.size <= 3
}
