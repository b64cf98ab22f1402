// Keeps the game in the browser, and the same in every tab. Only the day's number and the clerk's
// moves are saved, and the rest follows by playing them again. So no saved text, however it came
// about, can break a rule.
import json { Json }
import storage
import ./rules/deal { DayNumber }
import ./rules/sitting { Move }

// `starts` counts the days that have been started, so that every tab can tell when one starts over.
internal data Saved { number: DayNumber = 1, moves: List<Move> = [], starts: u32 = 0 }
Saved is Json

// A slot whose save has failed no longer hears other tabs, so reading and writing have a slot each.
live reader = storage.slot("registry", Saved {}, on.outside_change: let_the_saved_game_win())
live writer = storage.slot("registry", Saved {}, shows_notice: false)

// A game that couldn't be saved waits here, until this tab or another has saved.
var unsaved: Saved? = none

// The game on screen.
pub live game = @unsaved else @reader.value

// Whether the game on screen has moves that a reload would lose.
pub live is_unsaved = @unsaved is not none

// This stays true, even after a reload, until play has been saved again.
pub live is_unreadable = @reader.is_unreadable

// The game can go from under the screen in two ways. They clear different things, so each has its
// own signal.
//
// The first changes whenever a day is started, even the same one. The clerk begins again, so the
// hall is drawn afresh, the first pair is called, and the Scales are put away.
pub live game_id = "{@game.number}/{@game.starts}"

// The second counts the times that another tab's save has won over this tab's unsaved moves. The
// day may well go on, so the clerk keeps their ticket, their place on the page and the focus. Only
// an answer or a challenge that's on screen goes, since it may have come of a move that was lost.
pub var times_moves_lost = 0

fn let_the_saved_game_win() {
  // If the storage was only cleared, nobody has saved, and the unsaved moves stay.
  saved = @reader.found else return
  if @unsaved is some(unsaved) and unsaved != saved { @times_moves_lost += 1 }
  @unsaved = none
}

// Makes `next` the game on screen, and saves it if there's room. Returns false if it did neither.
pub fn save(next: Saved) -> Bool {
  // A tab that was frozen may have missed another's save, and then the clerk's press was about a
  // game that has gone. Such a press only brings the tab up to date.
  shown = @game
  @reader.read_again()
  if @game != shown { return false }

  @writer.set(next)
  @unsaved = if @writer.has_failed { next } else { none }

  // By itself, the reader would hear of this save only after the press has been handled. Until
  // then, the caller would still find the old game.
  @reader.read_again()
  true
}
