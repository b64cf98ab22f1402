// Draws whole days of moves, and reads the report that the page gives on them.
import test_tabs { BrowserTab, css }
import ../rules/day { Day }
import ../rules/deal { DayNumber }
import ../rules/samples { challenging_each_clue }
import ../rules/sitting { Move }
import ./clerk { open_after, uncover }

with test_tabs

// Moves that are drawn blindly seldom do anything, so each step picks from the day's own queue.
type Step = uncover(u8) | blunder(u8) | stamp(u8) | strike(u8)
type Steps = List<Step> where it.size <= 12

fn moves_for(day: Day, step: Step) -> List<Move> {
  informants = day.secrets().map(pair => day.informant(pair))
  pairs = day.pairings()

  match step {
    :uncover(pick) => {
      informant = informants[Int(pick) % informants.size]
      challenging_each_clue(informant, informant.bonded)
    }
    :blunder(pick) => {
      informant = informants[Int(pick) % informants.size]
      challenging_each_clue(informant, informant.on_paper)
    }
    :stamp(pick) => [:stamp(pairs[Int(pick) % pairs.size])]
    :strike(pick) => [:strike(pairs[Int(pick) % pairs.size])]
  }
}

// The clerk closes the office after each round of steps, and turns back the year between them.
fn open_after_rounds(number: DayNumber, rounds: [List<Step>]) -> BrowserTab {
  day = deal.deal(number)
  var moves = List<Move>()
  for round in rounds {
    if not moves.is_empty() { moves.push(:reopen) }
    moves.append(round.flat_map(step => moves_for(day, step)))
    moves.push(:close)
  }

  open_after(number, moves)
}

fn seals(tab: BrowserTab) -> List<Text> { tab.texts(css(".seals li")) }

fn news(tab: BrowserTab) -> List<Text> {
  if tab.count(css(".missed")) > 0 { tab.click("What did I miss?") }
  if tab.count(css(".kindest")) > 0 { tab.click("What would have been kindest?") }
  tab.texts(css(".missed li, .kindest li, .letter"))
}

test "the seals are the first closing's, and the rest of the post follows the day as it stands" (
  number: DayNumber,
  first: Steps,
  second: Steps,
  third: Steps?,
) {
  set_time_limit(120s)
  rounds: List<List<Step>> = [first, second] + [third].filter_map(it => it)

  early = open_after_rounds(number, rounds[..1])
  settled = seals(early)
  expect settled.size == 3
  early.close()

  // This clerk made the same moves, but closed only at the end.
  patient = open_after_rounds(number, [rounds.flat_map(round => round)])
  (present_news, present_hearts) = (news(patient), patient.texts(css(".seals p"))[2])
  expect patient.count(css(".revised")) == 0
  patient.close()

  tab = open_after_rounds(number, rounds)
  expect seals(tab) == settled and news(tab) == present_news
  expect tab.texts(css(".revised"))
    == ["These seals are from the first closing. The register now brings {present_hearts}"]
}
