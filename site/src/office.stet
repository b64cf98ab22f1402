// The office as the screens see it: how the day stands, and who is at the desk.
import ./rules/cast { Character }
import ./rules/deal { DayNumber }
import ./rules/forecast
import ./rules/replaying
import ./rules/sitting { Move }
import ./saving { Saved }

var has_entered = false
var called: Character? = none

pub live number = saving.game.number
pub live day = deal.deal(@number)
pub live queue = @day.queue()
pub live sitting = replaying.replay(@day, saving.game.moves)
pub live days_forecast = forecast.for_the_day(@sitting)
pub live first_closing = replaying.first_closing(@day, saving.game.moves)
pub live has_closed_again = saving.game.moves.count(move => move == :close) > 1

// The Registrar's note is for someone who hasn't made a move yet.
pub live is_new_here = not @has_entered and saving.game == Saved {}

// The pair at the desk, which is the first in the queue until the clerk calls another.
pub live at_desk = @queue.first_where(pair => @called is some(who) and pair.has(who)) else @queue[0]

task call_the_first_pair {
  restart on saving.game_id

  @called = none
}

pub fn enter() { @has_entered = true }

// This and the next return false if the tab had missed a save, and so only caught up.
pub fn play(move: Move) -> ignorable Bool {
  saving.save(Saved { ..saving.game, moves: saving.game.moves + [move] })
}

pub fn start_day(chosen: DayNumber) -> ignorable Bool {
  enter()
  saving.save(Saved { number: chosen, starts: saving.game.starts +% 1 })
}

pub fn call(who: Character) { @called = who }

pub fn ticket_of(who: Character) -> Int { @day.ticket_of(who) }
