// These measure the Scales in Chromium, mostly on the first day that has a circle of four tickets.
import test_tabs { BrowserTab, css, wait }
import ../rules/deal
import ../rules/samples { asking_about_home, stamping, uncovering }
import ../words/names { pair_name }
import ./clerk { holds, open_after }

with test_tabs

const four = "[aria-label='Tickets 1, 3, 4 and 5']"

fn open_day_six(width: Int, is_asked: Bool) -> BrowserTab {
  day = deal.deal(6)
  questions = asking_about_home(day.applicants.keys().filter(_ => is_asked))
  tab = open_after(6, uncovering(day, day.secrets()) + questions + stamping(day.queue()[1..]))
  tab.resize(width, 640)
  tab.click("Scales")
  wait(1s)
  tab
}

test "nothing in a circle of four overlaps, is cut off or scrolls sideways" {
  set_time_limit(120s)
  tab = open_day_six(each(320, 720, 1024), each(false, true))
  expect not tab.overflows_horizontally(
    css("html, dialog, .circles, .circle, .seat, .option, .option p")
  )
  expect tab.count(css("{four} .seat")) == 8 and tab.count(css("{four} .option")) == 8

  frame = tab.bounding_box(css(four))
  parts = tab.bounding_boxes(css("{four} :is(h3, .total, .cameo, p, button, .stamp)"))
  for at, part in parts {
    expect holds(frame, part) and not parts[..at].any(other => other.overlaps(part))
  }
}

test "each line runs from the middle of one partner's face to the middle of the other's" {
  set_time_limit(120s)
  tab = open_day_six(each(320, 1024), false)
  day = deal.deal(6)
  for pair in day.pairings() {
    line = tab.bounding_box(css("[data-pair='{pair_name(pair)}'] path:last-child"))
    hers = tab.bounding_box(css(".seat [data-who={pair.witch.name}]"))
    its = tab.bounding_box(css(".seat [data-who={pair.animal.name}]"))

    expect (line.x - hers.width / 2.0 - min(hers.x, its.x)).abs() < 2.0
    expect (line.y - hers.height / 2.0 - min(hers.y, its.y)).abs() < 2.0
    expect (line.width - (hers.x - its.x).abs()).abs() < 2.0
    expect (line.height - (hers.y - its.y).abs()).abs() < 2.0
  }
}

test "each of a circle's eight pairings can be chosen by keyboard, on a phone" {
  set_time_limit(120s)
  tab = open_day_six(320, false)
  tab.click("Let the swaps stand: Tickets 1, 3, 4 and 5")

  // The pairs on paper come first, and they strike out every swap.
  for pair in [
    "Lavinia & Omen", "Cordelia & Sibyl", "Bryony & Tansy", "Dorcas & Winifred",
    "Lavinia & Sibyl", "Cordelia & Tansy", "Bryony & Winifred", "Dorcas & Omen",
  ] {
    tab.press("tab")
    expect tab.is_focused("Choose {pair}")
    expect holds(tab.bounding_box(css(".circles")), tab.bounding_box("Choose {pair}"))
    tab.press("enter")
    expect tab.count(css("[aria-label='{pair}'].option .stamp")) == 1

    tab.press("tab")
    expect tab.is_focused(css(".option [aria-label='Strike out {pair}']"))
  }
}
