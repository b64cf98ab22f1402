// Steps that the page tests share.
import test_tabs { BrowserTab, css, open_blank_tab, open_tab }

pub fn open_office() -> BrowserTab {
  tab = open_tab("/")
  tab.click("Open the office")
  tab
}

// Opens the page in a browser that has this text saved.
pub fn open_saved(saved: Str) -> BrowserTab {
  tab = open_blank_tab()
  tab.store(:local, "registry", saved)
  tab.visit("/")
  tab
}

pub fn choose_day(tab: BrowserTab, number: Int) {
  tab.click(css(".masthead button", showing: "Day"))
  tab.type(css("dialog input"), "{number}")
  tab.click("Start that day")
}

pub fn call(tab: BrowserTab, pair: Str) { tab.click(css(".ticket-names", text: pair)) }

// Asks about a craving, and says whose it is. That leaves the dialog open.
pub fn challenge_craving(tab: BrowserTab, who: Str, suspect: Str) {
  tab.click("{who}: Any cravings?")
  tab.click("Challenge {who}’s appetite")
  tab.click(css(".suspects b", text: suspect))
  tab.click("Make the challenge")
}

pub fn tallies(tab: BrowserTab) -> List<Text> { tab.texts(css(".tally b")) }

// Uncovers the secret partner of someone who is at the desk.
pub fn uncover(tab: BrowserTab, who: Str, partner: Str) {
  challenge_craving(tab, who, partner)
  tab.click("Back to the desk")
}
