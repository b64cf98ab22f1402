// The page's state. Of the game, only the day's number and the clerk's moves are saved, and the
// rest follows by playing them again. So no saved text, however it came about, can break a rule.
import json { Json }
import storage
import ./rules/cast { Character }
import ./rules/deal { DayNumber }
import ./rules/forecast
import ./rules/sitting as sittings { Move }

// `starts` counts the days that have been started, so that every tab can tell when one starts over.
internal data Saved { number: DayNumber = 1, moves: List<Move> = [], starts: u32 = 0 }
Saved is Json

// A slot whose save has failed no longer hears other tabs. So `store` only reads, `writer` only
// writes, and a game that couldn't be saved waits in `unsaved`.
live store = storage.slot("registry", Saved {}, on.outside_change: let_the_saved_game_win())
live writer = storage.slot("registry", Saved {}, shows_notice: false)
var unsaved: Saved? = none
live game = @unsaved else @store.value

// How often unsaved moves have gone. What was said in answer to them has to go too.
pub var setbacks = 0

var has_entered = false
var called: Character? = none

pub live number = @game.number
pub live day = deal.deal(@number)
pub live queue = @day.queue()
pub live sitting = sittings.replay(@day, @game.moves)
pub live days_forecast = forecast.for_the_day(@sitting)
pub live first_closing = sittings.first_closing(@day, @game.moves)
pub live has_closed_again = @game.moves.count(move => move == :close) > 1

// This changes whenever a day is started, even the same one. What was on the desk goes with it.
pub live game_id = "{@number}/{@game.starts}"

// The Registrar's note is for someone who hasn't made a move yet.
pub live is_new_here = not @has_entered and @game == Saved {}

// This stays true, even after a reload, until play has been saved again.
pub live is_save_unreadable = @store.is_unreadable

// Whether the game on screen has moves that a reload would lose.
pub live is_unsaved = @unsaved is not none

// The pair at the desk, which is the first in the queue until the clerk calls another.
pub live at_desk = @queue.first_where(pair => @called is some(who) and pair.has(who)) else @queue[0]

task call_the_first_pair {
  restart on @game_id

  @called = none
}

pub fn enter() { @has_entered = true }

fn let_the_saved_game_win() {
  // If the storage was only cleared, nobody has saved, and the unsaved moves stay.
  saved = @store.found else return
  if @unsaved is some(unsaved) and unsaved != saved { @setbacks += 1 }
  @unsaved = none
}

// A tab that was frozen may have missed another's save, and then the clerk's press was about a game
// that has gone. In that case this only brings the tab up to date, and returns false.
fn save(next: Saved) -> Bool {
  shown = @game
  @store.read_again()
  if @game != shown { return false }

  @writer.set(next)
  @unsaved = if @writer.has_failed { next } else { none }
  @store.read_again()
  true
}

// This and the next return whether the change was made.
pub fn play(move: Move) -> ignorable Bool { save(Saved { ..@game, moves: @game.moves + [move] }) }

pub fn start_day(chosen: DayNumber) -> ignorable Bool {
  enter()
  save(Saved { number: chosen, starts: @game.starts +% 1 })
}

pub fn call(who: Character) { @called = who }

pub fn ticket_of(who: Character) -> Int { @day.ticket_of(who) }
