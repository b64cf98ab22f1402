// These press one spot again and again in Chromium, where "Take back" was at first.
import test_tabs { BrowserTab, css, wait }
import ../rules/deal
import ../rules/samples { stamping }
import ./clerk { call, open_after, uncover }

with test_tabs

const at_the_desk = ".book .take-back"

fn scroll_to_the_foot(tab: BrowserTab) {
  tab.scroll_by(css(".next"), 0.0, 5000.0)
  wait(1s)
}

// Returns how many lines the register has after each press.
fn press_one_spot(tab: BrowserTab, presses: Int) -> List<Int> {
  tab.hover(css(at_the_desk))
  List.filled_by(presses, _ => {
    tab.pointer_down()
    tab.pointer_up()
    wait(1s)
    tab.count(css(".entry"))
  })
}

test "at the foot of the page, six presses on one spot take back six lines" {
  set_time_limit(120s)
  tab = open_after(1, stamping(deal.deal(1).queue()))
  (width, height) = each((320, 700), (390, 750), (1024, 700))
  tab.resize(width, height)
  call(tab, each("Hester & Winifred", "Juniper & Zebedee"))
  scroll_to_the_foot(tab)
  expect press_one_spot(tab, 6) == [5, 4, 3, 2, 1, 0]
}

test "the spot holds when the first press brings a line back" {
  set_time_limit(120s)
  tab = open_after(1, stamping(deal.deal(1).queue()))
  tab.resize(390, 750)
  uncover(tab, "Winifred", "Bryony")
  tab.click("Scales")
  tab.click("Let the swaps stand: Tickets 1 and 3")
  tab.click("Put them away")
  scroll_to_the_foot(tab)
  expect tab.count(css(".entry")) == 5 and press_one_spot(tab, 7) == [6, 5, 4, 3, 2, 1, 0]
}
