import test_tabs
import ./clerk { open_office }

with test_tabs

test "the Registrar's note is shown until the clerk has made a move" {
  tab = open_office()
  tab.reload()
  tab.click("Open the office")
  tab.click("Hester: Any fears?")
  tab.reload()
  expect not tab.is_visible("Open the office") and tab.is_visible("Hester Quill, bookseller")
}
