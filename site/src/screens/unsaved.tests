// The warning that moves couldn't be saved.
import test_tabs { BrowserTab, css, wait }
import ./clerk { call, is_warned, lines, open_office, warning }

with test_tabs

fn is_warning_in_view(tab: BrowserTab, width: Int, height: Int) -> Bool {
  if not is_warned(tab) { return false }
  box = tab.bounding_box(warning())
  box.x >= 0.0
    and box.y >= 0.0
    and box.x + box.width <= F64(width)
    and box.y + box.height <= F64(height)
}

test "each move that isn't saved leaves a warning, and the Scales' buttons work meanwhile" {
  set_time_limit(120s)
  (width, height) = each((390, 750), (320, 700))
  tab = open_office()
  tab.resize(width, height)
  tab.set_storage_full(true)
  tab.click("Register Hester & Winifred")
  expect is_warning_in_view(tab, width, height)

  call(tab, "Griselda & Russet")
  tab.click("Register Griselda & Russet")
  expect is_warning_in_view(tab, width, height)

  tab.click("Scales")
  tab.click("Choose Bryony & Tansy")
  wait(1s)
  for button in [css(".scales .take-back"), "Put them away"] {
    expect is_warning_in_view(tab, width, height)
    expect not tab.bounding_box(warning()).overlaps(tab.bounding_box(button))
    tab.click(button)
  }

  expect tab.count(css("dialog")) == 0
  expect lines(tab) == ["Hester & Winifred", "Griselda & Russet"]
}

test "on every screen, the warning stays in view, and each control comes clear of it" {
  set_time_limit(120s)
  (width, height) = each((320, 480), (1280, 800))
  presses = each<List<Text>>(
    [],
    ["Scales"],
    ["Casebook"],
    ["Handbook"],
    ["Day 1"],
    ["Challenge Hester’s appetite"],
    ["Close the office"],
    ["Close the office", "Leave them alone"],
  )

  tab = open_office()
  tab.resize(width, height)
  tab.set_storage_full(true)
  tab.click("Hester: Any cravings?")
  for label in presses { tab.click(label) }
  wait(1s)

  // The Tab key scrolls from one end of the screen to the other.
  within = if tab.count(css("dialog")) > 0 { "dialog" } else { "body" }
  for _ in 0..=tab.count(css("{within} :is(button, input, summary)")) {
    tab.press("tab")
    expect is_warning_in_view(tab, width, height)
    control = css(":is(button, input, summary):focus:not([role=alert] *)")
    if tab.count(control) == 0 { continue }
    expect not tab.bounding_box(warning()).overlaps(tab.bounding_box(control))
  }
}

test "the warning comes and goes in an open dialog, and moves none of its buttons" {
  set_time_limit(120s)
  tab = open_office()
  tab.resize(320, 700)
  tab.click("Scales")
  wait(1s)
  place = tab.bounding_box("Put them away")

  for (pair, is_full) in [("Hester & Winifred", true), ("Bryony & Tansy", false)] {
    tab.set_storage_full(is_full)
    tab.click("Choose {pair}")
    expect is_warned(tab) == is_full and tab.bounding_box("Put them away") == place
  }
}
