import test_tabs
import ./clerk { forecast_at_desk, open_office }

with test_tabs

test "the register gives the day's forecast" {
  tab = open_office()
  expect forecast_at_desk(tab) == "0 to 36 hearts"
  tab.click("Register Hester & Winifred")
  expect forecast_at_desk(tab) == "0 to 38 hearts"
  tab.click("Hester: How is home?")
  expect forecast_at_desk(tab) == "0 to 36 hearts"
  tab.click("Winifred: How is home?")
  expect forecast_at_desk(tab) == "2 to 32 hearts"
}
