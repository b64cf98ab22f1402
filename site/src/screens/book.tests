import test_tabs { BrowserTab, css }
import ./clerk { open_office }

with test_tabs

fn forecast_at_desk(tab: BrowserTab) -> Text { tab.texts(css(".book .forecast b")).join("") }

test "the register gives the day's forecast" {
  tab = open_office()
  expect forecast_at_desk(tab) == "0 to 36 hearts"
  tab.click("Register Hester & Winifred")
  expect forecast_at_desk(tab) == "0 to 38 hearts"
  tab.click("Hester: How is home?")
  expect forecast_at_desk(tab) == "0 to 36 hearts"
  tab.click("Winifred: How is home?")
  expect forecast_at_desk(tab) == "2 to 32 hearts"
}
