import test_tabs { css, open_tab }
import ./clerk { open_office }

with test_tabs

test "the handbook says how tempers get on" {
  tab = open_office()
  tab.click("Handbook")
  expect tab.texts(css(".tempers li")) == [
    "fiery suits gentle, grates on fiery, and gets 1 heart alone.",
    "gentle suits fiery, grates on gentle, and gets 0 hearts alone.",
    "merry suits merry, grates on aloof, and gets 0 hearts alone.",
    "aloof suits aloof, grates on merry, and gets 2 hearts alone.",
  ]

  expect tab.has_text(css("dialog"), "(a messenger, a forager, water, room to roam)")
  tab.click("Put it away")
  expect tab.count(css("dialog")) == 0
}

test "the handbook gives the hearts that the rules are proved to give" {
  tab = open_office()
  tab.click("Handbook")
  expect tab.is_visible(
    "Together: two hearts if the partner meets their need. Two more if their tempers suit, one if they rub along, and none if they grate."
  )
  expect tab.has_text(css("dialog"), "Alone: one heart if their need can be had anyway")
}

test "the handbook explains the Scales, with the figures that they're proved to give" {
  tab = open_office()
  tab.click("Handbook")
  expect tab.texts(css(".weighing b")) == ["Circles:", "Forecasts:", "Totals:", "Changes:"]
  for figures in [
    "0 to 4 hearts with a partner, and 0 to 3 alone",
    "2 to 4 if their need is met, and else 0 to 2",
  ] {
    expect tab.has_text(css(".weighing"), figures)
  }
}

test "the handbook says what Take back does" {
  tab = open_office()
  tab.click("Handbook")
  expect tab.is_visible(
    "“Take back”, at the desk or on the Scales, undoes your last press that changed the register, and goes one press further back each time, with no redo."
  )
}

test "the Registrar's note and the handbook say which challenges bring a confession" {
  tab = open_tab("/")
  expect tab.texts(css(".memo li"))[..2] == [
    "Question both halves. A habit that isn’t fading is the present partner’s, so look for one that the partner on paper doesn’t have.",
    "Say whose it is. Name the secret partner for any habit that isn’t fading, and they’ll tell you everything.",
  ]

  tab.click("Open the office")
  tab.click("Handbook")
  expect tab.is_visible(
    "A habit that isn’t fading is the present partner’s. Press “Whose?” beside it and name the secret partner, and they’ll confess, even if a partner in the papers has it too. Any other challenge brings a complaint."
  )
  expect tab.has_text(css("dialog"), "It can be a hint, but it never brings a confession.")
}
