// The page's state. Only the day's number and the clerk's moves are kept, and the rest follows.
import ./rules/cast { Character }
import ./rules/deal { DayNumber }
import ./rules/sitting as sittings { Move }

pub var number: DayNumber = 1
var moves: List<Move> = []
var called: Character? = none

pub live day = deal.deal(@number)
pub live queue = @day.queue()
pub live sitting = sittings.replay(@day, @moves)

// The pair at the desk, which is the first in the queue until the clerk calls another.
pub live at_desk = @queue.first_where(pair => @called is some(who) and pair.has(who)) else @queue[0]

pub fn play(move: Move) { @moves.push(move) }

pub fn call(who: Character) { @called = who }

// The number on the ticket that `who` holds, counting from 1.
pub fn ticket_of(who: Character) -> Int {
  1 + (@queue.find_where(pair => pair.has(who)) else panic("they aren't in the queue"))
}
