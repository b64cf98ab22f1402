// Every screen has to fit its window. Large type is measured by test/large_type.py.
import test_tabs { BrowserTab, css, open_tab, wait }
import ./rules/deal
import ./rules/sitting { Move }
import ./rules/traits { Topic }
import ./screens/clerk { call, close_leaving_some_alone, open_after }

with test_tabs

test "every screen fits a phone, and begins at its top" {
  set_time_limit(120s)
  tab = open_tab("/")
  tab.resize(360, 700)
  steps = [
    "Open the office", "Next, please!", "Close the office", "Leave them alone", "On to day 2",
  ]
  for step in steps {
    tab.click(step)
    wait(1s)
    expect not tab.overflows_horizontally(css("html"))
    if step != "Close the office" {
      expect 0.0 <= tab.bounding_box(css(".floor, .report")).y < 350.0
    }
  }
}

// The desk and the dialogs cut off what's too wide for them, without making the page any wider.
fn is_too_wide(tab: BrowserTab) -> Bool {
  tab.overflows_horizontally(
    css("html, .masthead, .half, .question, .report, .letter, dialog, .circles")
  )
}

test "nothing is too wide for its place, on any screen at any common width" {
  set_time_limit(120s)
  (number, width) = (each(1, 365), each(320, 360, 768, 1024))
  questions = deal.deal(number).applicants
    .keys()
    .flat_map(who => Topic.all.map(topic => Move.ask(who, :habit(topic))) + [:ask(who, :home)])
  tab = open_after(number, questions)
  tab.resize(width, 700)

  for pair in tab.texts(css(".ticket-names")) {
    call(tab, pair)
    expect not is_too_wide(tab)
  }

  for button in ["Scales", "Casebook", "Handbook", "Day {number}", "Close the office"] {
    tab.click(button)
    expect not is_too_wide(tab)
    tab.press("escape")
  }

  close_leaving_some_alone(tab)
  tab.click("What did I miss?")
  tab.click("What would have been kindest?")
  expect not is_too_wide(tab)
}
