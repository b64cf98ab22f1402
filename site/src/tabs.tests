// Several tabs on one game, and tabs that have missed another's save.
import test_tabs { css }
import ./rules/cast { Pair }
import ./saving { Saved }
import ./screens/clerk {
  choose_day, lines, miss_a_save, open_office, open_saved, saved_game, tallies, uncover,
}

with test_tabs

test "two tabs share one register, and can't enter an animal twice between them" {
  (first, second) = (open_office(), open_office())
  uncover(first, "Winifred", "Bryony")
  second.click("Register Hester & Winifred")
  expect first.texts(css(".pairing footer"))
    == ["Registered", "Winifred is registered with Hester."]
}

test "a challenge that's open goes away when another tab changes the day" {
  (first, second) = (open_office(), open_office())
  first.click("Winifred: Any cravings?")
  first.click("Challenge Winifred’s appetite")
  choose_day(second, 2)
  expect first.count(css("dialog")) == 0 and first.is_visible("Day 2")
}

test "a challenge that another tab has overtaken gets no answer" {
  (first, second) = (open_office(), open_office())
  first.click("Winifred: Any cravings?")
  first.click("Challenge Winifred’s appetite")
  first.click(css(".suspects b", text: "Dorcas"))
  uncover(second, "Winifred", "Bryony")

  first.click("Make the challenge")
  expect first.count(css("dialog")) == 0 and tallies(first) == ["1 of 4", "0"]
}

test "a tab that missed a change of day makes no move on the new day" {
  tab = open_saved(`{"number":4,"moves":[]}`)

  elsewhere = miss_a_save(tab, Saved { number: each(3, 5) })
  tab.click("Register Keziah & Winifred")
  expect tab.stored(:local, "registry") == elsewhere
}

test "a tab that missed a stamp keeps it, and can't enter the same animal again" {
  tab = open_office()
  uncover(tab, "Winifred", "Bryony")
  var elsewhere = saved_game(tab)
  elsewhere.moves.push(:stamp(Pair { witch: :hester, animal: :goose }))
  miss_a_save(tab, elsewhere)

  tab.click("Register Bryony & Winifred")
  expect lines(tab) == ["Hester & Winifred"]
}

test "a tab that's still showing yesterday's letters doesn't wipe today's notes" {
  tab = open_saved(`{"number":3,"moves":["close"]}`)
  miss_a_save(tab, Saved { number: 4, moves: [:ask(:keziah, :home)] })

  tab.click("On to day 4")
  expect tab.texts(css(".asked .note")) == ["fiery, and needs a messenger"]
}

test "a tab that missed a fresh start shows no confession that doesn't count" {
  tab = open_office()
  tab.click("Winifred: Any cravings?")
  tab.click("Challenge Winifred’s appetite")
  tab.click(css(".suspects b", text: "Bryony"))
  miss_a_save(tab, Saved {})

  tab.click("Make the challenge")
  expect tab.count(css("dialog")) == 0 and tallies(tab) == ["0 of 4", "0"]
}
