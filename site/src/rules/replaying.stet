// How a saved game's moves lead to the day as it stands, and as it stood at the first closing.
import ./day { Day }
import ./sitting { Move, Sitting }

spec fn played(day: Day, moves: [Move]) -> Sitting {
  last = moves.last() else return Sitting(day)
  played(day, moves[..moves.size - 1]).after(last)
}

pub fn replay(take day: Day, moves: [Move]) -> Sitting {
  // Every saved move is played once, in order, from a clean start.
  claim identical(result, played(day, moves))

  var sitting = Sitting(day)
  for move in moves { sitting.play(move) }
  sitting
}

spec fn played_from(start: Sitting, moves: [Move]) -> Sitting {
  last = moves.last() else return start
  played_from(start, moves[..moves.size - 1]).after(last)
}

// Moves that are added to a saved game are played from where it stood.
pub proof fn a_saved_game_goes_on(day: Day, saved: [Move], more: [Move]) {
  claim identical(played(day, saved + more), played_from(played(day, saved), more))

  if more.size > 0 { a_saved_game_goes_on(day, saved, more[..more.size - 1]) }
}

// The day as it stood when the office was first closed, which is what the seals are awarded for.
pub fn first_closing(day: Day, moves: [Move]) -> Sitting? {
  claim (result is none) == not moves.has(:close)
  claim every at in 0..moves.size {
    if moves[at] == :close and not moves[..at].has(:close) {
      result is some(settled) and identical(settled, played(day, moves[..at + 1]))
    }
  }

  at = try moves.find(:close)
  replay(day, moves[..at + 1])
}

// Nothing that's done after the first closing changes what the seals are awarded for.
pub proof fn the_first_closing_is_final(day: Day, moves: [Move], so_far: Size) {
  require so_far <= moves.size and moves[..so_far].has(:close)
  claim identical(first_closing(day, moves), first_closing(day, moves[..so_far]))
}
