// Moves that couldn't be saved because the storage was full, and the warning of them.
import test_tabs { BrowserTab, css, open_tab, wait }
import ./clerk {
  call, challenge, choose_day, is_warned, lines, open_office, register, uncover, warning,
}

with test_tabs

test "the day goes on while storage is full, and is saved once there's room" {
  tab = open_office()
  tab.click("Hester: Any fears?")
  tab.set_storage_full(true)
  uncover(tab, "Winifred", "Bryony")
  tab.click("Register Bryony & Winifred")

  tab.set_storage_full(false)
  tab.click("Hester: How is home?")
  tab.reload()
  expect lines(tab) == ["Bryony & Winifred (new)"] and tab.count(css(".asked")) == 3
}

test "a closing that wasn't saved shows the letters, and a reload makes it the first again" {
  tab = open_office()
  on_paper = tab.texts(css(".ticket-names"))
  register(tab, on_paper.map(pair => pair[..]))
  tab.set_storage_full(true)
  tab.click("Close the office")
  tab.click("Close it")
  expect tab.count(css(".letter")) == 6
  expect tab.texts(warning()) == ["Your changes couldn’t be saved."]

  tab.reload()
  expect lines(tab).size == 6 and lines(tab) == on_paper and not is_warned(tab)
  tab.click("Close the office")
  expect tab.has_text(css("dialog"), "The seals will be final")
}

// This leaves a note that's saved, and a line in the register that isn't.
fn open_with_an_unsaved_line() -> BrowserTab {
  tab = open_office()
  tab.click("Hester: How is home?")
  tab.set_storage_full(true)
  tab.click("Register Hester & Winifred")
  tab.set_storage_full(false)
  expect is_warned(tab) and lines(tab) == ["Hester & Winifred"]
  tab
}

test "another tab's save wins over moves that weren't saved, and saving goes on" {
  tab = open_with_an_unsaved_line()
  other = open_tab("/")
  other.click("Winifred: Any fears?")
  other.close()

  notes: List<Text> = ["dreads scarecrows (fading)", "aloof, and needs company", "nothing borrowed"]
  for _ in 0..2 { tab.click("Hester: Any fears?") }
  expect tab.texts(css(".asked .note")) == notes
  expect tab.count(css(".entry")) == 0 and not is_warned(tab)

  tab.click("Register Hester & Winifred")
  tab.reload()
  expect lines(tab) == ["Hester & Winifred"] and tab.texts(css(".asked .note")) == notes
}

test "a tab with moves that weren't saved follows another to a new day" {
  (tab, other) = (open_with_an_unsaved_line(), open_tab("/"))
  choose_day(other, 4)
  expect tab.is_visible("Day 4") and tab.count(css(".asked, .entry")) == 0

  tab.click("Register Keziah & Winifred")
  for it in [tab, other] {
    expect lines(it) == ["Keziah & Winifred"]
    it.reload()
    expect lines(it) == ["Keziah & Winifred"]
  }
}

test "if no other tab has saved, the next move saves those that weren't, and the warning goes" {
  tab = open_with_an_unsaved_line()

  // Making room may have cleared or spoiled what was saved.
  tab.store(:local, "registry", each(tab.stored(:local, "registry"), none, "\{"))
  tab.click("Winifred: Any fears?")
  expect not is_warned(tab)
  tab.reload()
  expect lines(tab) == ["Hester & Winifred"]
  expect tab.texts(css(".asked .note")) == ["aloof, and needs company", "nothing borrowed"]
}

test "a confession that wasn't saved leaves the screen when another tab's save wins" {
  (tab, other) = (open_office(), open_office())
  tab.set_storage_full(true)
  challenge(tab, "Winifred", :appetite, "Bryony")
  if each(true, false) {
    tab.click("Back to the desk")
    tab.click("Winifred: Why swap?")
  }

  tab.set_storage_full(false)
  other.click("Next, please!")
  other.click("Griselda: Any fears?")
  expect tab.screen() == open_tab("/").screen()
}

fn is_warning_in_view(tab: BrowserTab, width: Int, height: Int) -> Bool {
  if not is_warned(tab) { return false }
  box = tab.bounding_box(warning())
  box.x >= 0.0
    and box.y >= 0.0
    and box.x + box.width <= F64(width)
    and box.y + box.height <= F64(height)
}

test "each move that isn't saved leaves a warning, and the Scales' buttons work meanwhile" {
  set_time_limit(120s)
  (width, height) = each((390, 750), (320, 700))
  tab = open_office()
  tab.resize(width, height)
  tab.set_storage_full(true)
  tab.click("Register Hester & Winifred")
  expect is_warning_in_view(tab, width, height)

  call(tab, "Griselda & Russet")
  tab.click("Register Griselda & Russet")
  expect is_warning_in_view(tab, width, height)

  tab.click("Scales")
  tab.click("Choose Bryony & Tansy")
  wait(1s)
  for button in [css(".scales .take-back"), "Put them away"] {
    expect is_warning_in_view(tab, width, height)
    expect not tab.bounding_box(warning()).overlaps(tab.bounding_box(button))
    tab.click(button)
  }

  expect tab.count(css("dialog")) == 0
  expect lines(tab) == ["Hester & Winifred", "Griselda & Russet"]
}

test "on every screen, the warning stays in view, and each control comes clear of it" {
  set_time_limit(120s)
  (width, height) = each((320, 480), (1280, 800))
  presses = each<List<Text>>(
    [],
    ["Scales"],
    ["Casebook"],
    ["Handbook"],
    ["Day 1"],
    ["Challenge Hester’s appetite"],
    ["Close the office"],
    ["Close the office", "Leave them alone"],
  )

  tab = open_office()
  tab.resize(width, height)
  tab.set_storage_full(true)
  tab.click("Hester: Any cravings?")
  for label in presses { tab.click(label) }
  wait(1s)

  // The Tab key scrolls from one end of the screen to the other.
  within = if tab.count(css("dialog")) > 0 { "dialog" } else { "body" }
  for _ in 0..=tab.count(css("{within} :is(button, input, summary)")) {
    tab.press("tab")
    expect is_warning_in_view(tab, width, height)
    control = css(":is(button, input, summary):focus:not([role=alert] *)")
    if tab.count(control) == 0 { continue }
    expect not tab.bounding_box(warning()).overlaps(tab.bounding_box(control))
  }
}

test "the warning comes and goes in an open dialog, and moves none of its buttons" {
  set_time_limit(120s)
  tab = open_office()
  tab.resize(320, 700)
  tab.click("Scales")
  wait(1s)
  place = tab.bounding_box("Put them away")

  for (pair, is_full) in [("Hester & Winifred", true), ("Bryony & Tansy", false)] {
    tab.set_storage_full(is_full)
    tab.click("Choose {pair}")
    expect is_warned(tab) == is_full and tab.bounding_box("Put them away") == place
  }
}
