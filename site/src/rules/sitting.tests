import ./replaying { replay }
import ./samples { challenging, sample_day }

const on_paper = Pair { witch: :agatha, animal: :toad }
const secret = Pair { witch: :agatha, animal: :cat }

test "a new pairing is registered only once it's uncovered, and both halves are free" {
  var sitting = replay(sample_day(), [:stamp(secret), :stamp(on_paper)])
  for move in challenging(:agatha, :fear, :cat) + [:stamp(secret)] { sitting.play(move) }
  expect sitting.register.pairs == [on_paper]

  sitting.play(:strike(on_paper))
  sitting.play(:stamp(secret))
  expect sitting.register.pairs == [secret]
}

test "an amendment strikes out first, and then stamps only what the desk could" {
  faithful = Pair { witch: :hester, animal: :adder }
  hidden = Pair { witch: :bryony, animal: :toad }
  amendment = Amendment {
    struck: [on_paper],
    added: [secret, on_paper, hidden, faithful, faithful],
  }

  moves = challenging(:agatha, :fear, :cat) + [:stamp(on_paper), :amend(amendment)]
  expect replay(sample_day(), moves).register.pairs == [secret, faithful]
}

test "nothing is stamped while the office is closed" {
  expect replay(sample_day(), [:close, :stamp(on_paper)]).register.pairs == []
  expect replay(sample_day(), [:close, :reopen, :stamp(on_paper)]).register.pairs == [on_paper]
}

test "a move that changed nothing isn't a press to take back" {
  idle = each(
    Move.stamp(on_paper),
    Move.stamp(secret),
    Move.strike(secret),
    Move.amend(Amendment { struck: [], added: [] }),
    Move.amend(Amendment { struck: [on_paper], added: [on_paper] }),
  )

  sitting = replay(sample_day(), [:stamp(on_paper), idle, :take_back])
  expect sitting.register.pairs == [] and not sitting.can_take_back()
}

test "nothing is taken back while the office is closed, or before the first press" {
  moves: List<Move> = [:take_back, :stamp(on_paper), :close, :take_back]
  expect replay(sample_day(), moves).register.pairs == [on_paper]
  expect replay(sample_day(), moves + [:reopen, :take_back]).register.pairs == []
}
