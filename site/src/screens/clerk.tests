// Steps that the page tests share.
import json
import test_tabs { BrowserTab, css, open_blank_tab, open_tab }
import ../office { Saved }
import ../rules/deal { DayNumber }
import ../rules/sitting { Move }
import ../rules/traits { Topic }

pub fn open_office() -> BrowserTab {
  tab = open_tab("/")
  tab.click("Open the office")
  tab
}

// Opens the page in a browser that has this text saved.
pub fn open_saved(saved: Str) -> BrowserTab {
  tab = open_blank_tab()
  tab.store(:local, "registry", saved)
  tab.visit("/")
  tab
}

pub fn open_after(number: DayNumber, moves: [Move]) -> BrowserTab {
  open_saved(json.encode(Saved { number, moves, starts: 1 }))
}

pub fn choose_day(tab: BrowserTab, number: Int) {
  tab.click(css(".masthead button", showing: "Day"))
  tab.type(css("dialog input"), "{number}")
  tab.click("Start that day")
}

pub fn call(tab: BrowserTab, pair: Str) { tab.click(css(".ticket-names", text: pair)) }

table question_about(topic: Topic) -> Str {
  :manner   => "Watch closely"
  :fear     => "Any fears?"
  :appetite => "Any cravings?"
}

// Asks someone at the desk about a habit, and says whose it is. That leaves the dialog open.
fn challenge(tab: BrowserTab, who: Str, topic: Topic, suspect: Str) {
  tab.click("{who}: {question_about(topic)}")
  tab.click("Challenge {who}’s {topic.name}")
  tab.click(css(".suspects b", text: suspect))
  tab.click("Make the challenge")
}

pub fn challenge_craving(tab: BrowserTab, who: Str, suspect: Str) {
  challenge(tab, who, :appetite, suspect)
}

// Calls anyone in the queue, challenges them, and returns the heading and the words of the answer.
pub fn accuse(tab: BrowserTab, who: Str, topic: Topic, suspect: Str) -> ignorable List<Text> {
  tab.click(css(".ticket-names", showing: who))
  challenge(tab, who, topic, suspect)
  answer = tab.texts(css("dialog h2, dialog .bubble"))
  tab.click("Back to the desk")
  answer
}

pub fn tallies(tab: BrowserTab) -> List<Text> { tab.texts(css(".tally b")) }

// Uncovers the secret partner of someone who is at the desk.
pub fn uncover(tab: BrowserTab, who: Str, partner: Str) {
  challenge_craving(tab, who, partner)
  tab.click("Back to the desk")
}

// The warning that moves couldn't be saved.
pub fn warning() -> Text { css("[role=alert]", showing: "be saved") }

pub fn is_warned(tab: BrowserTab) -> Bool { tab.is_visible(warning()) }
