// The page mustn't give away what the clerk hasn't found out. Colors are read by test/tints.py.
import test_tabs { css }
import ../rules/cast { Character, Pair }
import ../rules/deal { DayNumber }
import ../rules/fortune
import ../rules/samples { asking_about_home, stamping, uncovering }
import ../rules/sitting { Move }
import ../words/names { listed, name }
import ./clerk { accuse, call, open_after, open_office }

with test_tabs

// On day 1, tickets 1, 2, 3 and 5 have swapped.
test "a card's classes don't tell who has swapped, until the bond is uncovered" {
  tab = open_office()
  on_paper = tab.texts(css(".ticket-names"))
  for pair in on_paper {
    call(tab, pair)
    expect tab.attribute(css(".pairing"), "class") == "paper pairing"
  }

  tab.click("Scales")
  expect tab.count(css(".option")) == 6 and tab.count(css("[class='option']")) == 6

  tab.click("Put them away")
  accuse(tab, "Winifred", :appetite, "Bryony")
  tab.click("Scales")
  expect tab.count(css(".option")) == 7 and tab.count(css("[class='option']")) == 6
  expect tab.attribute(css(".option.new"), "aria-label") == "Bryony & Winifred"
}

// The rest draws what a clerk has done, and works out every word on the Scales from just what that
// clerk could know. So a leak, or a recommendation, would show as a difference.
data Notes { queue: List<Pair>, bonds: List<Pair>, asked: List<Character>, lines: List<Pair> }

fn Notes.partner(self, who: Character) -> Character? {
  line = try @lines.first_where(it => it.has(who))
  if line.witch == who { line.animal } else { line.witch }
}

fn Notes.range(self, who: Character, partner: Character?) -> (Int, Int) {
  if not @asked.has(who) {
    return (0, if partner is none { 3 } else { 4 })
  }

  if partner is some(other) and not @asked.has(other) {
    return if other.gifts.has(who.need) { (2, 4) } else { (0, 2) }
  }

  (fortune.hearts(who, partner), fortune.hearts(who, partner))
}

fn spelled(range: (Int, Int)) -> Text {
  if range.0 == range.1 { "{range.0}" } else { "{range.0} to {range.1}" }
}

fn Notes.total(self, people: [Character]) -> Text {
  ranges = people.map(who => @range(who, @partner(who)))
  sum = spelled((ranges.sum(it => it.0), ranges.sum(it => it.1)))
  if sum == "1" { "1 heart" } else { "{sum} hearts" }
}

fn Notes.ticket(self, who: Character) -> Int {
  1 + (@queue.find_where(it => it.has(who)) else panic("they have no ticket"))
}

fn Notes.seat(self, who: Character) -> Text {
  "{name(who)} {if @partner(who) is none { "is" } else { "if" }} alone: {spelled(@range(who, none))}"
}

fn Notes.option(self, pair: Pair) -> Text {
  (witch, animal) = (pair.witch, pair.animal)
  kind = if @queue.has(pair) { "On paper, ticket {@ticket(witch)}" } else { "Uncovered bond" }
  shares =
    "{name(witch)} {spelled(@range(witch, animal))} {name(animal)} {spelled(@range(animal, witch))}"
  if @lines.has(pair) { return "{kind} {shares} Registered Strike out" }

  losers = Character.all.filter(who => @partner(who) is some(it) and pair.has(it)).map(name)
  cost = if losers.is_empty() { "" } else { "Would leave {listed(losers)} alone. " }
  "{kind} {shares} {cost}Choose"
}

// Which tickets make a circle, and who stands where, is tested in rules/circles.tests.
fn Notes.circle(self, people: [Character]) -> Text {
  tickets = @queue.filter(pair => people.has(pair.witch))
  pairings = tickets + @bonds.filter(pair => people.has(pair.witch))
  numbers = listed(tickets.map(pair => "{@ticket(pair.witch)}"))
  title = if tickets.size == 1 { "Ticket {numbers}" } else { "Tickets {numbers}" }
  buttons = if tickets.size == 1 { "" } else { "As on paper Let the swaps stand " }
  seats = people.map(who => @seat(who)).join(" ")
  "{title} {@total(people)} {seats} {buttons}{pairings.map(pair => @option(pair)).join(" ")}"
}

fn picked<T: Copy>(all: [T], bits: u16) -> List<T> {
  List.filled_by(all.size, at => at).filter(at => ((bits >> at) & 1) == 1).map(at => all[at])
}

test "the Scales say just what follows from the clerk's notes" (
  number: DayNumber,
  found: u16,
  asked: u16,
  stamped: u16,
  has_read_the_letters: Bool,
) {
  set_time_limit(120s)
  day = deal.deal(number)
  var notes = Notes {
    queue: day.queue(),
    bonds: picked(day.secrets(), found),
    asked: picked(day.applicants.keys(), asked),
    lines: [],
  }

  for pair in picked(notes.bonds + notes.queue, stamped) {
    if notes.partner(pair.witch) is none and notes.partner(pair.animal) is none {
      notes.lines.push(pair)
    }
  }

  var moves =
    uncovering(day, notes.bonds.reversed()) + asking_about_home(notes.asked) + stamping(notes.lines)
  if has_read_the_letters { moves.extend([Move.close, :reopen]) }
  tab = open_after(number, moves)
  tab.click("Scales")

  var circles = List<Text>()
  for at in 1..=tab.count(css(".circle")) {
    people = tab.texts(css(".circle:nth-of-type({at}) .seat b")).map(
      shown => Character.all.first_where(who => name(who) == shown) else panic("who's {shown}?")
    )
    circles.push(notes.circle(people))
  }

  expect tab.texts(css(".scales")) == [
    "The Scales The day’s forecast: {notes.total(day.applicants.keys())} Every figure is in hearts. Ask “How is home?” to narrow them. on paper uncovered registered {circles.join(" ")} Take back Put them away",
  ]
  expect tab.count(css(".seat")) == day.applicants.size
  expect tab.count(css(".option.new")) == notes.bonds.size
  expect tab.count(css(".ring .uncovered")) == notes.bonds.size
  expect tab.count(css(".ring .registered")) == notes.lines.size
}
