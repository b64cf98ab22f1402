// Saved text that was cut short, garbled or tampered with.
import test_tabs { css, open_blank_tab, open_tab }
import ./rules/cast { Pair }
import ./rules/samples { stamping }
import ./screens/clerk { lines, open_after, open_saved }

with test_tabs

test "a save that was tampered with can't register anyone twice, or with a stranger" {
  pairs = [
    Pair { witch: :hester, animal: :goose }, Pair { witch: :hester, animal: :goose },
    Pair { witch: :dorcas, animal: :fox }, Pair { witch: :agatha, animal: :cat },
  ]

  tab = open_after(1, stamping(pairs))
  expect lines(tab) == ["Hester & Winifred"]
}

test "a save that can't be read gives a clean first day" {
  damaged = each(
    `{"number":4,"moves":[{"ask":["kez`,
    `{"number":0,"moves":[]}`,
    `{"number":366,"moves":[]}`,
    `{"number":4,"moves":[{"stamp":{"witch":"goose","animal":"keziah"}}]}`,
  )

  tab = open_saved(damaged)
  tab.click("Open the office")
  tab.click("Register Hester & Winifred")
  expect tab.is_visible("Day 1") and lines(tab) == ["Hester & Winifred"]
}

const apology = "The saved day couldn’t be read, so the office is starting afresh."

test "the first screen says that a save couldn't be read, until play has been saved again" {
  tab = open_saved(`{"number":4,"moves":[{"ask":["kez`)
  expect tab.is_visible(apology)
  tab.click("Open the office")
  expect not tab.is_visible(apology)

  tab.reload()
  expect tab.is_visible(apology)
  tab.click("Open the office")
  tab.click("Hester: Any fears?")
  tab.reload()
  expect tab.texts(css(".asked .note")) == ["dreads scarecrows (fading)"]
  expect not tab.is_visible(apology)
}

test "a save that couldn't be read is kept aside, whole, once play has been saved" {
  unreadable = `{"number":4,"moves":[{"ask":["kez`
  tab = open_saved(unreadable)
  tab.click("Open the office")
  tab.click("Hester: Any fears?")
  tab.reload()
  expect tab.is_visible("Day 1")
    and tab.texts(css(".asked .note")) == ["dreads scarecrows (fading)"]
  expect tab.stored(:local, "registry.unread") == unreadable
}

test "someone with no save isn't told that it couldn't be read" {
  tab = open_tab("/")
  expect tab.is_visible("Open the office") and not tab.is_visible(apology)
}

const whole_save = `{"number":4,"moves":[{"ask":["keziah","home"]}],"starts":1}`

test "whatever is saved, the page either opens that game or says that it couldn't" {
  set_time_limit(120s)
  cut_off = List.filled_by(whole_save.size + 1, size => "{whole_save.first_bytes(size)}")
  garbled = [
    ("4", "366"), ("4", "0"), ("4", `"four"`), ("keziah", "nobody"), ("ask", "dance"), ("1", "-1"),
    (whole_save, "null"), (whole_save, "[]"),
  ].map(((right, wrong)) => whole_save.replace(right, wrong))

  tab = open_blank_tab()
  for saved in cut_off + garbled {
    tab.store(:local, "registry", saved)
    tab.visit("/")
    expect tab.is_visible("Day 4") == (saved == whole_save)
    expect tab.is_visible(apology) == (saved != whole_save)
  }
}

test "a tab that's open keeps its game when the save is spoiled, and saves it again" {
  tab = open_saved(whole_save)
  tab.store(:local, "registry", whole_save.first_bytes(20), is_heard: each(true, false))
  tab.click("Winifred: How is home?")
  tab.reload()
  expect tab.count(css(".asked")) == 2 and not tab.is_visible(apology)
}
