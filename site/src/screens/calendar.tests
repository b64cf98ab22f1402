// Choosing a day, going on to the next, and starting one over.
import test_tabs { css, open_tab }
import ./clerk { call, challenge, choose_day, open_office, open_saved, tallies, uncover }

with test_tabs

test "a day can be chosen, and starts clean" {
  tab = open_office()
  uncover(tab, "Winifred", "Bryony")
  tab.click("Day 1")
  for wrong in ["0", "366", "", "two"] {
    tab.type(css("dialog input"), wrong)
    expect tab.is_disabled("Start that day")
  }

  tab.type(css("dialog input"), "5")
  tab.click("Start that day")
  expect tab.is_visible("Day 5") and tab.count(css("[role=tab]")) == 7
  expect tallies(tab) == ["0 of 6", "0"] and tab.count(css(".asked")) == 0
}

test "opening the calendar and pressing Enter doesn't wipe the day" {
  tab = open_office()
  uncover(tab, "Winifred", "Bryony")
  tab.click("Day 1")
  tab.press("enter")
  expect tallies(tab) == ["1 of 4", "0"]
}

test "starting the day over calls the first pair again" {
  tab = open_office()
  tab.click("Next, please!")
  choose_day(tab, 1)
  expect tab.texts(css(".counter")) == ["Hester Quill, bookseller", "Winifred the goose"]
}

test "starting the day over leaves no secret in anyone's mouth" {
  tab = open_office()
  uncover(tab, "Winifred", "Bryony")
  tab.click("Winifred: Why swap?")
  expect tab.has_text(css(".half-animal .bubble"), "with Bryony I do")

  choose_day(tab, 1)
  expect tab.has_text(css(".half-animal .bubble"), "I wish to speak to your superior")
}

type Doing = listening | calling | challenging | hearing_a_confession | weighing | closing

test "whatever was going on, a day that's started looks as it does in a new tab" {
  (tab, other) = (open_office(), open_office())
  tab.click("Winifred: Any cravings?")
  match each(Doing.all) {
    :listening => tab.click("Hester: Watch closely")
    :calling => call(tab, "Isolde & Mudge")
    :challenging => tab.click("Challenge Winifred’s appetite")
    :hearing_a_confession => challenge(tab, "Winifred", :appetite, "Bryony")
    :weighing => tab.click("Scales")
    :closing => tab.click("Close the office")
  }

  // Isolde is in both of these days' queues, and isn't first in either.
  is_free = tab.count(css("dialog")) == 0
  choose_day(if is_free and each(true, false) { tab } else { other }, each(1, 4))

  expect tab.screen() == open_tab("/").screen()
}

test "after the last day comes the first" {
  tab = open_saved(`{"number":365,"moves":["close"]}`)
  tab.click("On to day 1")
  expect tab.is_visible("Day 1") and tab.is_visible("Hester Quill, bookseller")
}
