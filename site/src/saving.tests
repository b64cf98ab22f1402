// Random play while the storage fills and empties, against a model of what's saved and what's
// shown.
import random
import test_tabs { BrowserTab, css }
import ./screens/clerk { choose_day, is_warned, open_after }

with test_tabs

// The clerk stays with the first ticket, on one of two days.
table first_pair(number: Int) -> (Str, Str) {
  1    => ("Hester", "Winifred")
  else => ("Keziah", "Winifred")
}

const questions: List<Text> = ["Watch closely", "Any fears?", "Any cravings?", "How is home?"]

data Game { number: Int = 1, asked: Set<Text> = Set(), is_registered: Bool = false }

fn is_showing(tab: BrowserTab, game: Game) -> Bool {
  tab.is_visible("Day {game.number}")
    and tab.count(css(".asked")) == game.asked.size
    and game.asked.all(label => tab.count(css(".asked [aria-label='{label}']")) == 1)
    and tab.count(css(".entry")) == (if game.is_registered { 1 } else { 0 })
}

// Makes a move in a tab that's showing `game`, and returns the game that it leads to.
fn make_a_move(tab: BrowserTab, take game: Game, edit rng: random.Rng) -> Game {
  (witch, animal) = first_pair(game.number)
  match rng.below(5) {
    0 => {
      number = [1, 4][rng.below(2)]
      choose_day(tab, number)
      Game { number }
    }
    1 | 2 => {
      verb = if game.is_registered { "Strike out" } else { "Register" }
      tab.click("{verb} {witch} & {animal}")
      Game { ..game, is_registered: not game.is_registered }
    }
    else => {
      label = "{[witch, animal][rng.below(2)]}: {questions[rng.below(questions.size)]}"
      tab.click(label)
      game.asked.add(label)
      game
    }
  }
}

test "after any move, a reload gives back the game on screen, or the page says that it won't" {
  set_time_limit(120s)
  var rng = random.new(each(0..4))
  tab = open_after(1, [])
  var saved = Game {}, unsaved: Game? = none, is_full = false

  for _ in 0..60 {
    match rng.below(8) {
      0 | 1 => {
        is_full = not is_full
        tab.set_storage_full(is_full)
      }
      2 => {
        tab.reload()
        unsaved = none
      }
      else => {
        if tab.is_visible("Dismiss") { tab.click("Dismiss") }
        next = make_a_move(tab, unsaved else saved, edit rng)
        if is_full {
          unsaved = next
        } else {
          saved = next
          unsaved = none
        }
      }
    }

    expect is_showing(tab, unsaved else saved) and is_warned(tab) == (unsaved is not none)
  }
}
