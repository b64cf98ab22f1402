// "Take back" has to stay where it is, so that one spot can be pressed again and again.
import test_tabs { BrowserTab, css, wait }
import ../rules/deal
import ../rules/samples { asking_about_home, stamping, uncovering }
import ../rules/sitting { Move }
import ../words/names { pair_name }
import ./clerk { call, holds, open_after, open_as_on_paper, open_knowing_all, uncover, warning }

with test_tabs

const desk_button = ".book .take-back"

fn scroll_to_the_foot(tab: BrowserTab) {
  tab.scroll_by(css(".next"), 0.0, 5000.0)
  wait(1s)
}

// Returns how many lines the register has after each press.
fn press_one_spot(tab: BrowserTab, presses: Int) -> List<Int> {
  tab.hover(css(desk_button))
  List.filled_by(presses, _ => {
    tab.pointer_down()
    tab.pointer_up()
    wait(1s)
    tab.count(css(".entry"))
  })
}

test "at the foot of the page, six presses on one spot take back six lines" {
  set_time_limit(120s)
  tab = open_as_on_paper(1)
  (width, height) = each((320, 700), (390, 750), (1024, 700))
  tab.resize(width, height)
  call(tab, each("Hester & Winifred", "Juniper & Zebedee"))
  scroll_to_the_foot(tab)
  expect press_one_spot(tab, 6) == [5, 4, 3, 2, 1, 0]
}

test "the spot holds when the first press brings a line back" {
  set_time_limit(120s)
  tab = open_as_on_paper(1)
  tab.resize(390, 750)
  uncover(tab, "Winifred", "Bryony")
  tab.click("Scales")
  tab.click("Let the swaps stand: Tickets 1 and 3")
  tab.click("Put them away")
  scroll_to_the_foot(tab)
  expect tab.count(css(".entry")) == 5 and press_one_spot(tab, 7) == [6, 5, 4, 3, 2, 1, 0]
}

// Day 6, with its new pairs stamped and struck out, and then its old ones stamped. Taking that back
// changes every line, forecast, stamp and obstacle that a register can bring.
fn open_a_long_history(width: Int, height: Int) -> BrowserTab {
  day = deal.deal(6)
  research = uncovering(day, day.secrets()) + asking_about_home(day.queue().map(pair => pair.witch))
  striking = day.secrets().map(pair => Move.strike(pair))
  tab = open_after(6, research + stamping(day.secrets()) + striking + stamping(day.queue()))
  tab.resize(width, height)
  tab
}

// Every other press isn't saved, so the warning of that comes and goes too.
fn expect_no_movement(tab: BrowserTab, button: Str) {
  wait(1s)
  places = tab.bounding_boxes(css("html, {button}"))
  tab.hover(css(button))
  for press in 0..19 {
    tab.set_storage_full(press % 2 == 0)
    tab.pointer_down()
    tab.pointer_up()
    expect tab.bounding_boxes(css("html, {button}")) == places
  }

  expect tab.is_disabled(css(button))
}

// If the page keeps its height and the button its place, then it stays put at any scroll.
test "whatever is taken back, at any ticket, neither the button nor the page's foot moves" {
  set_time_limit(120s)
  tab = open_a_long_history(each(320, 620, 1280), 700)
  call(tab, pair_name(each(deal.deal(6).queue())))
  scroll_to_the_foot(tab)
  expect_no_movement(tab, desk_button)
}

test "whatever is taken back on the Scales, their button stays put, in a window of any height" {
  set_time_limit(120s)
  tab = open_a_long_history(each(320, 1024), each(700, 2600))
  tab.click("Scales")
  expect_no_movement(tab, ".scales .take-back")
}

test "Take back goes on working when its own press brings the warning over it" {
  set_time_limit(120s)
  tab = open_as_on_paper(1)
  place = tab.bounding_box(css(desk_button))
  tab.resize(1280, (place.y + place.height).to_int() else panic("it isn't on the page"))
  tab.set_storage_full(true)
  expect press_one_spot(tab, 3) == [5, 4, 3]
  expect tab.bounding_box(warning()).overlaps(tab.bounding_box(css(desk_button)))
}

test "on a phone, Take back is in view at every circle, and can be pressed by keyboard" {
  set_time_limit(120s)
  tab = open_knowing_all(1)
  tab.resize(320, 640)
  expect not tab.bounding_box(css(".book h3")).overlaps(tab.bounding_box("Take back"))
  tab.click("Scales")
  wait(1s)

  button = css(".scales .take-back")
  place = tab.bounding_box(button)
  expect holds(tab.bounding_box(css("dialog")), place) and place.y + place.height <= 640.0
  others =
    tab.bounding_boxes(css(".scales > header, .circles")) + [tab.bounding_box("Put them away")]
  expect not others.any(other => other.overlaps(place))

  // The Tab key scrolls through all of the circles, on its way to the button.
  for _ in 0..tab.count(css(".circles button")) {
    tab.press("tab")
    expect holds(tab.bounding_box(css(".circles")), tab.bounding_box(css(":focus")))
    expect tab.bounding_box(button) == place
  }

  expect not tab.overflows_horizontally(css("html, .book, dialog, .circles, .scales footer"))
  tab.press("tab")
  for left in reverse 0..6 {
    expect tab.is_focused(button)
    tab.press(if left % 2 == 0 { "enter" } else { "space" })
    expect tab.count(css(".option .stamp")) == left
  }

  expect tab.is_disabled(button) and tab.is_focused(css(".scales footer"))
}
