import test_tabs
import ./screens/clerk { open_office }

with test_tabs

test "a run of stray clicks doesn't break the page" {
  set_time_limit(120s)
  tab = open_office()
  tab.run_random_steps(100)
}
