import test_tabs { BrowserTab, css, open_tab, wait }
import ./rules/deal
import ./rules/sitting { Move }
import ./rules/traits { Topic }
import ./screens/clerk { call, close_leaving_some_alone, open_after, open_office, open_saved }

with test_tabs

test "the first day's queue is listed, and any pair can be called" {
  tab = open_office()
  expect tab.texts(css(".ticket-names")) == [
    "Hester & Winifred", "Griselda & Russet", "Bryony & Tansy", "Dorcas & Quibble",
    "Isolde & Mudge", "Juniper & Zebedee",
  ]

  expect tab.texts(css(".ticket-number")).join("") == "123456"

  tab.click(css(".ticket-names", text: "Isolde & Mudge"))
  expect tab.texts(css(".counter")) == ["Isolde Wain, dream-miller", "Mudge the toad"]
  expect tab.attribute(css(".half-animal .stage .portrait"), "data-who") == "toad"
}

test "the papers give each one's own habits, their gifts and any earlier bond" {
  tab = open_office()
  expect tab.texts(css(".half-witch .own .habit"))
    == ["arches a brow", "dreads ladders", "craves marmalade"]
  expect tab.texts(css(".gifts"))
    == ["a warm hearth and a dark corner", "a messenger and a lookout"]
  expect tab.texts(css(".half-witch dt")) == ["Own habits", "Home has", "Earlier bond"]
  expect tab.texts(css(".earlier .named")) == ["Omen the raven"]
  expect tab.texts(css(".earlier .habit"))
    == ["bobs up and down", "dreads scarecrows", "craves raw eggs"]
  expect tab.texts(css(".half-animal .earlier")) == ["none"]
}

test "the Registrar's note is shown until the clerk has made a move" {
  tab = open_office()
  tab.reload()
  tab.click("Open the office")
  tab.click("Hester: Any fears?")
  tab.reload()
  expect not tab.is_visible("Open the office") and tab.is_visible("Hester Quill, bookseller")
}

test "the handbook says how tempers get on" {
  tab = open_office()
  tab.click("Handbook")
  expect tab.texts(css(".tempers li")) == [
    "fiery suits gentle, grates on fiery, and gets 1 heart alone.",
    "gentle suits fiery, grates on gentle, and gets 0 hearts alone.",
    "merry suits merry, grates on aloof, and gets 0 hearts alone.",
    "aloof suits aloof, grates on merry, and gets 2 hearts alone.",
  ]

  expect tab.has_text(css("dialog"), "(a messenger, a forager, water, room to roam)")
  tab.click("Put it away")
  expect tab.count(css("dialog")) == 0
}

test "the handbook gives the hearts that the rules are proved to give" {
  tab = open_office()
  tab.click("Handbook")
  expect tab.is_visible(
    "Together: two hearts if the partner meets their need. Two more if their tempers suit, one if they rub along, and none if they grate."
  )
  expect tab.has_text(css("dialog"), "Alone: one heart if their need can be had anyway")
}

test "the handbook explains the Scales, with the figures that they're proved to give" {
  tab = open_office()
  tab.click("Handbook")
  expect tab.texts(css(".weighing b")) == ["Circles:", "Forecasts:", "Totals:", "Changes:"]
  for figures in [
    "0 to 4 hearts with a partner, and 0 to 3 alone",
    "2 to 4 if their need is met, and else 0 to 2",
  ] {
    expect tab.has_text(css(".weighing"), figures)
  }
}

test "the handbook says what Take back does" {
  tab = open_office()
  tab.click("Handbook")
  expect tab.is_visible(
    "“Take back”, at the desk or on the Scales, undoes your last press that changed the register, and goes one press further back each time, with no redo."
  )
}

test "the Registrar's note and the handbook say which challenges bring a confession" {
  tab = open_tab("/")
  expect tab.texts(css(".memo li"))[..2] == [
    "Question both halves. A habit that isn’t fading is the present partner’s, so look for one that the partner on paper doesn’t have.",
    "Say whose it is. Name the secret partner for any habit that isn’t fading, and they’ll tell you everything.",
  ]

  tab.click("Open the office")
  tab.click("Handbook")
  expect tab.is_visible(
    "A habit that isn’t fading is the present partner’s. Press “Whose?” beside it and name the secret partner, and they’ll confess, even if a partner in the papers has it too. Any other challenge brings a complaint."
  )
  expect tab.has_text(css("dialog"), "It can be a hint, but it never brings a confession.")
}

test "the bell calls each pair in turn, and then the first again" {
  tab = open_office()
  for witch in ["Griselda", "Bryony", "Dorcas", "Isolde", "Juniper", "Hester"] {
    tab.click("Next, please!")
    expect tab.texts(css(".counter"))[0].starts_with(witch)
  }
}

test "every screen fits a phone, and begins at its top" {
  set_time_limit(120s)
  tab = open_tab("/")
  tab.resize(360, 700)
  steps = [
    "Open the office", "Next, please!", "Close the office", "Leave them alone", "On to day 2",
  ]
  for step in steps {
    tab.click(step)
    wait(1s)
    expect not tab.overflows_horizontally(css("html"))
    if step != "Close the office" {
      expect 0.0 <= tab.bounding_box(css(".floor, .report")).y < 350.0
    }
  }
}

test "a day with three digits fits a phone" {
  set_time_limit(120s)
  tab = open_saved(`{"number":365,"moves":[]}`)
  tab.resize(360, 700)
  expect not tab.overflows_horizontally(css("html"))
}

// The desk and the dialogs cut off what's too wide for them, without making the page any wider.
fn is_too_wide(tab: BrowserTab) -> Bool {
  tab.overflows_horizontally(
    css("html, .masthead, .half, .question, .report, .letter, dialog, .circles")
  )
}

test "nothing is too wide for its place, on any screen at any common width" {
  set_time_limit(120s)
  (number, width) = (each(1, 365), each(320, 360, 768, 1024))
  questions = deal.deal(number).applicants
    .keys()
    .flat_map(who => Topic.all.map(topic => Move.ask(who, :habit(topic))) + [:ask(who, :home)])
  tab = open_after(number, questions)
  tab.resize(width, 700)

  for pair in tab.texts(css(".ticket-names")) {
    call(tab, pair)
    expect not is_too_wide(tab)
  }

  for button in ["Scales", "Casebook", "Handbook", "Day {number}", "Close the office"] {
    tab.click(button)
    expect not is_too_wide(tab)
    tab.press("escape")
  }

  close_leaving_some_alone(tab)
  tab.click("What did I miss?")
  tab.click("What would have been kindest?")
  expect not is_too_wide(tab)
}

test "a run of stray clicks doesn't break the page" {
  set_time_limit(120s)
  tab = open_office()
  tab.run_random_steps(100)
}
