// Steps and readings that the page tests share.
import json
import test_tabs { BoundingBox, BrowserTab, css, open_blank_tab, open_tab }
import ../rules/deal { DayNumber }
import ../rules/samples { asking_about_home, stamping, uncovering }
import ../rules/sitting { Move }
import ../rules/traits { Topic }
import ../saving { Saved }

pub fn open_office() -> BrowserTab {
  tab = open_tab("/")
  tab.click("Open the office")
  tab
}

// Opens the page in a browser that has this text saved.
pub fn open_saved(saved: Str) -> BrowserTab {
  tab = open_blank_tab()
  tab.store(:local, "registry", saved)
  tab.visit("/")
  tab
}

pub fn open_after(number: DayNumber, moves: [Move]) -> BrowserTab {
  open_saved(json.encode(Saved { number, moves, starts: 1 }))
}

// Every pair on paper is registered, and nothing else has been done.
pub fn open_as_on_paper(number: DayNumber) -> BrowserTab {
  open_after(number, stamping(deal.deal(number).queue()))
}

// Every bond is uncovered, everyone has been asked about home, and the register is as on paper.
pub fn open_knowing_all(number: DayNumber) -> BrowserTab {
  day = deal.deal(number)
  research = uncovering(day, day.secrets()) + asking_about_home(day.applicants.keys())
  open_after(number, research + stamping(day.queue()))
}

pub fn saved_game(tab: BrowserTab) -> Saved {
  json.decode<Saved>(tab.stored(:local, "registry") else panic("nothing is saved"))
}

// Another tab saves this game, and `tab` doesn't hear of it, as when it's frozen in the background.
// Returns the text that was saved.
pub fn miss_a_save(tab: BrowserTab, game: Saved) -> ignorable Text {
  text = json.encode(game)
  tab.store(:local, "registry", text, is_heard: false)
  text
}

pub fn choose_day(tab: BrowserTab, number: Int) {
  tab.click(css(".masthead button", showing: "Day"))
  tab.type(css("dialog input"), "{number}")
  tab.click("Start that day")
}

pub fn call(tab: BrowserTab, pair: Str) { tab.click(css(".ticket-names", text: pair)) }

pub table question_about(topic: Topic) -> Str {
  :manner   => "Watch closely"
  :fear     => "Any fears?"
  :appetite => "Any cravings?"
}

// Asks someone at the desk about a habit, and says whose it is. That leaves the dialog open.
pub fn challenge(tab: BrowserTab, who: Str, topic: Topic, suspect: Str) {
  tab.click("{who}: {question_about(topic)}")
  tab.click("Challenge {who}’s {topic.name}")
  tab.click(css(".suspects b", text: suspect))
  tab.click("Make the challenge")
}

// Calls anyone in the queue, challenges them, and returns the heading and the words of the answer.
pub fn accuse(tab: BrowserTab, who: Str, topic: Topic, suspect: Str) -> ignorable List<Text> {
  tab.click(css(".ticket-names", showing: who))
  challenge(tab, who, topic, suspect)
  answer = tab.texts(css("dialog h2, dialog .bubble"))
  tab.click("Back to the desk")
  answer
}

// Uncovers the secret partner of someone who is at the desk, by their craving.
pub fn uncover(tab: BrowserTab, who: Str, partner: Str) {
  challenge(tab, who, :appetite, partner)
  tab.click("Back to the desk")
}

// Calls each of these pairs on paper to the desk, and registers it.
pub fn register(tab: BrowserTab, pairs: [Str]) {
  for pair in pairs {
    call(tab, pair)
    tab.click("Register {pair}")
  }
}

pub fn close_leaving_some_alone(tab: BrowserTab) {
  tab.click("Close the office")
  tab.click("Leave them alone")
}

// The bonds that have been found, and the complaints.
pub fn tallies(tab: BrowserTab) -> List<Text> { tab.texts(css(".tally b")) }

// The register's lines.
pub fn lines(tab: BrowserTab) -> List<Text> { tab.texts(css(".book .entry")) }

pub fn forecast_at_desk(tab: BrowserTab) -> Text { tab.texts(css(".book .forecast b")).join("") }

pub fn forecast_on_scales(tab: BrowserTab) -> Text {
  tab.texts(css(".scales .forecast b")).join("")
}

// The warning that moves couldn't be saved.
pub fn warning() -> Text { css("[role=alert]", showing: "be saved") }

pub fn is_warned(tab: BrowserTab) -> Bool { tab.is_visible(warning()) }

// Whether one box lies wholly inside another.
pub fn holds(outer: BoundingBox, inner: BoundingBox) -> Bool {
  outer.x <= inner.x
    and inner.x + inner.width <= outer.x + outer.width
    and outer.y <= inner.y
    and inner.y + inner.height <= outer.y + outer.height
}
