// A game outlasts a reload. Failed saves are in screens/unsaved.tests, and tabs are in tabs.tests.
import random
import test_tabs { BrowserTab, css, open_tab }
import ./screens/clerk {
  choose_day, is_warned, lines, miss_a_save, open_after, open_office, saved_game, tallies, uncover,
}

with test_tabs

test "notes, confessions and the register outlast a reload" {
  tab = open_office()
  uncover(tab, "Winifred", "Bryony")
  tab.click("Register Bryony & Winifred")
  tab.reload()
  expect tab.texts(css(".asked .note")) == ["craves pickles"]
  expect tallies(tab) == ["1 of 4", "0"] and lines(tab) == ["Bryony & Winifred (new)"]
}

// The rest is random play in two tabs while the storage fills and empties, against a model of
// what's saved and what's shown. The clerk stays with the first ticket, on one of two days.
table first_pair(number: Int) -> (Str, Str) {
  1    => ("Hester", "Winifred")
  else => ("Keziah", "Winifred")
}

const questions: List<Text> = ["Watch closely", "Any fears?", "Any cravings?", "How is home?"]

data Game { number: Int = 1, asked: Set<Text> = Set(), is_registered: Bool = false }

fn is_showing(tab: BrowserTab, game: Game) -> Bool {
  tab.is_visible("Day {game.number}")
    and tab.count(css(".asked")) == game.asked.size
    and game.asked.all(label => tab.count(css(".asked [aria-label='{label}']")) == 1)
    and tab.count(css(".entry")) == (if game.is_registered { 1 } else { 0 })
}

// Makes a move in a tab that's showing `game`, and returns the game that it leads to.
fn make_a_move(tab: BrowserTab, take game: Game, edit rng: random.Rng) -> Game {
  (witch, animal) = first_pair(game.number)
  match rng.below(5) {
    0 => {
      number = [1, 4][rng.below(2)]
      choose_day(tab, number)
      Game { number }
    }
    1 | 2 => {
      verb = if game.is_registered { "Strike out" } else { "Register" }
      tab.click("{verb} {witch} & {animal}")
      Game { ..game, is_registered: not game.is_registered }
    }
    else => {
      label = "{[witch, animal][rng.below(2)]}: {questions[rng.below(questions.size)]}"
      tab.click(label)
      game.asked.add(label)
      game
    }
  }
}

// A third tab asks a question, and `tab` alone doesn't hear of it. The idle `reopen` keeps this
// save apart from any that `tab` could have made.
fn save_unheard(tab: BrowserTab, edit game: Game) {
  var elsewhere = saved_game(tab)
  elsewhere.moves.extend([:reopen, :ask(:goose, :home)])
  miss_a_save(tab, elsewhere)
  game.asked.add("Winifred: How is home?")
}

data Showing { game: Game = Game {}, is_unsaved: Bool = false, has_missed_a_save: Bool = false }

test "each tab shows the saved game or warns, and never saves over play that it hasn't shown" {
  set_time_limit(120s)
  var rng = random.new(each(0..6))
  tabs = [open_after(1, []), open_tab("/")]
  var saved = Game {}, showing = [Showing {}, Showing {}], is_full = false

  for _ in 0..50 {
    at = rng.below(2)
    tab = tabs[at]
    match rng.below(12) {
      0..=2 => {
        is_full = not is_full
        for it in tabs { it.set_storage_full(is_full) }
      }
      3 => {
        tab.reload()
        showing[at] = Showing { game: saved }
      }
      4 | 5 if not is_full => {
        save_unheard(tab, edit saved)
        showing[at].has_missed_a_save = true
        showing[1 - at] = Showing { game: saved }
      }
      else => {
        next = make_a_move(tab, showing[at].game, edit rng)
        if showing[at].has_missed_a_save {
          if tab.is_visible("Never mind") { tab.click("Never mind") }
          showing[at] = Showing { game: saved }
        } else if is_full {
          showing[at] = Showing { game: next, is_unsaved: true }
        } else {
          saved = next
          showing.fill(Showing { game: saved })
        }
      }
    }

    for place, it in showing {
      expect is_showing(tabs[place], it.game) and is_warned(tabs[place]) == it.is_unsaved
    }
  }

  expect is_showing(open_tab("/"), saved)
}
