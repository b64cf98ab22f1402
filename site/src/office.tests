import test_tabs { BrowserTab, css, open_blank_tab, open_tab }
import ./rules/cast { Pair }
import ./rules/samples { stamping }
import ./screens/clerk {
  challenge, choose_day, close_leaving_some_alone, is_warned, lines, miss_a_save, open_after,
  open_office, open_saved, saved_game, tallies, uncover,
}

with test_tabs

test "notes, confessions and the register outlast a reload" {
  tab = open_office()
  uncover(tab, "Winifred", "Bryony")
  tab.click("Register Bryony & Winifred")
  tab.reload()
  expect tab.texts(css(".asked .note")) == ["craves pickles"]
  expect tallies(tab) == ["1 of 4", "0"] and lines(tab) == ["Bryony & Winifred (new)"]
}

test "a day can be chosen, and starts clean" {
  tab = open_office()
  uncover(tab, "Winifred", "Bryony")
  tab.click("Day 1")
  for wrong in ["0", "366", "", "two"] {
    tab.type(css("dialog input"), wrong)
    expect tab.is_disabled("Start that day")
  }

  tab.type(css("dialog input"), "5")
  tab.click("Start that day")
  expect tab.is_visible("Day 5") and tab.count(css("[role=tab]")) == 7
  expect tallies(tab) == ["0 of 6", "0"] and tab.count(css(".asked")) == 0
}

test "opening the calendar and pressing Enter doesn't wipe the day" {
  tab = open_office()
  uncover(tab, "Winifred", "Bryony")
  tab.click("Day 1")
  tab.press("enter")
  expect tallies(tab) == ["1 of 4", "0"]
}

test "starting the day over calls the first pair again" {
  tab = open_office()
  tab.click("Next, please!")
  choose_day(tab, 1)
  expect tab.texts(css(".counter")) == ["Hester Quill, bookseller", "Winifred the goose"]
}

test "starting the day over leaves no secret in anyone's mouth" {
  tab = open_office()
  uncover(tab, "Winifred", "Bryony")
  tab.click("Winifred: Why swap?")
  expect tab.has_text(css(".half-animal .bubble"), "with Bryony I do")

  choose_day(tab, 1)
  expect tab.has_text(css(".half-animal .bubble"), "I wish to speak to your superior")
}

test "a question about closing the office goes away when another tab starts the day over" {
  (first, second) = (open_office(), open_office())
  first.click("Hester: Any fears?")
  first.click("Close the office")
  expect first.is_visible("Leave them alone")
  choose_day(second, 1)
  expect not first.is_visible("Leave them alone")
}

type Doing = listening | calling | challenging | hearing_a_confession | weighing | closing

test "whatever was going on, a day that's started looks as it does in a new tab" {
  (tab, other) = (open_office(), open_office())
  tab.click("Winifred: Any cravings?")
  match each(Doing.all) {
    :listening => tab.click("Hester: Watch closely")
    :calling => clerk.call(tab, "Isolde & Mudge")
    :challenging => tab.click("Challenge Winifred’s appetite")
    :hearing_a_confession => challenge(tab, "Winifred", :appetite, "Bryony")
    :weighing => tab.click("Scales")
    :closing => tab.click("Close the office")
  }

  // Isolde is in both of these days' queues, and isn't first in either.
  is_free = tab.count(css("dialog")) == 0
  choose_day(if is_free and each(true, false) { tab } else { other }, each(1, 4))

  expect tab.screen() == open_tab("/").screen()
}

test "after the last day comes the first" {
  tab = open_saved(`{"number":365,"moves":["close"]}`)
  tab.click("On to day 1")
  expect tab.is_visible("Day 1") and tab.is_visible("Hester Quill, bookseller")
}

test "two tabs share one register, and can't enter an animal twice between them" {
  (first, second) = (open_office(), open_office())
  uncover(first, "Winifred", "Bryony")
  second.click("Register Hester & Winifred")
  expect first.texts(css(".pairing footer"))
    == ["Registered", "Winifred is registered with Hester."]
}

test "a challenge that's open goes away when another tab changes the day" {
  (first, second) = (open_office(), open_office())
  first.click("Winifred: Any cravings?")
  first.click("Challenge Winifred’s appetite")
  choose_day(second, 2)
  expect first.count(css("dialog")) == 0 and first.is_visible("Day 2")
}

test "a save that was tampered with can't register anyone twice, or with a stranger" {
  pairs = [
    Pair { witch: :hester, animal: :goose }, Pair { witch: :hester, animal: :goose },
    Pair { witch: :dorcas, animal: :fox }, Pair { witch: :agatha, animal: :cat },
  ]

  tab = open_after(1, stamping(pairs))
  expect lines(tab) == ["Hester & Winifred"]
}

test "a challenge that another tab has overtaken gets no answer" {
  (first, second) = (open_office(), open_office())
  first.click("Winifred: Any cravings?")
  first.click("Challenge Winifred’s appetite")
  first.click(css(".suspects b", text: "Dorcas"))
  uncover(second, "Winifred", "Bryony")

  first.click("Make the challenge")
  expect first.count(css("dialog")) == 0 and tallies(first) == ["1 of 4", "0"]
}

// This is the text that the first release saves, with every kind of move in it.
test "a published save still opens on the same queue, notes and register" {
  moves = [
    `{"ask":["keziah",{"habit":"appetite"}]}`,
    `{"ask":["keziah","home"]}`,
    `{"challenge":{"who":"keziah","topic":"appetite","suspect":"hare"}}`,
    `{"challenge":{"who":"keziah","topic":"appetite","suspect":"fox"}}`,
    `{"stamp":{"witch":"keziah","animal":"goose"}}`,
    `"close"`,
    `"reopen"`,
    `{"strike":{"witch":"keziah","animal":"goose"}}`,
    `{"stamp":{"witch":"keziah","animal":"fox"}}`,
  ]

  tab = open_saved(`{"number":4,"moves":[` + moves.join(",") + "]\}")
  expect tab.texts(css(".ticket-names")) == [
    "Keziah & Winifred", "Hester & Umbrella", "Cordelia & Tansy", "Lavinia & Zebedee",
    "Dorcas & Mudge", "Isolde & Parson", "Griselda & Russet",
  ]
  expect tab.texts(css(".asked .note")) == ["craves raw eggs", "fiery, and needs a messenger"]
  expect tallies(tab) == ["1 of 5", "1"] and lines(tab) == ["Keziah & Russet (new)"]
}

// The release that saved this text answered all three challenges with a complaint.
test "a published save's challenges are judged by today's rule" {
  moves = [
    `{"ask":["owl",{"habit":"fear"}]}`,
    `{"challenge":{"who":"owl","topic":"fear","suspect":"lavinia"}}`,
    `{"ask":["griselda",{"habit":"manner"}]}`,
    `{"challenge":{"who":"griselda","topic":"manner","suspect":"toad"}}`,
    `{"ask":["goose",{"habit":"manner"}]}`,
    `{"challenge":{"who":"goose","topic":"manner","suspect":"dorcas"}}`,
  ]

  tab = open_saved(`{"number":4,"moves":[` + moves.join(",") + `],"starts":1}`)
  expect tallies(tab) == ["3 of 5", "0"] and tab.texts(css(".asked .note")) == ["taps a foot"]
}

test "a question about closing the office goes away when another tab changes the day" {
  (first, second) = (open_office(), open_office())
  first.click("Close the office")
  expect first.is_visible("Leave them alone")
  choose_day(second, 2)
  expect not first.is_visible("Leave them alone") and first.count(css(".letter")) == 0

  close_leaving_some_alone(first)
  expect first.count(css(".letter")) == 12 and first.is_visible("Day 2")
}

test "nobody is left alone without a warning, though another tab strikes them out meanwhile" {
  (first, second) = (open_office(), open_office())
  first.click("Register Hester & Winifred")
  first.click("Close the office")
  expect not first.has_text(css("dialog"), "Hester")
  second.click("Strike out Hester & Winifred")

  first.click("Leave them alone")
  expect first.has_text(css("dialog"), "Hester") and first.count(css(".letter")) == 0
  first.click("Leave them alone")
  expect first.count(css(".letter")) == 12
}

test "a tab that missed a change of day makes no move on the new day" {
  tab = open_saved(`{"number":4,"moves":[]}`)

  elsewhere = miss_a_save(tab, Saved { number: each(3, 5) })
  tab.click("Register Keziah & Winifred")
  expect tab.stored(:local, "registry") == elsewhere
}

test "a tab that missed a stamp keeps it, and can't enter the same animal again" {
  tab = open_office()
  uncover(tab, "Winifred", "Bryony")
  var elsewhere = saved_game(tab)
  elsewhere.moves.push(:stamp(Pair { witch: :hester, animal: :goose }))
  miss_a_save(tab, elsewhere)

  tab.click("Register Bryony & Winifred")
  expect lines(tab) == ["Hester & Winifred"]
}

test "a tab that's still showing yesterday's letters doesn't wipe today's notes" {
  tab = open_saved(`{"number":3,"moves":["close"]}`)
  miss_a_save(tab, Saved { number: 4, moves: [:ask(:keziah, :home)] })

  tab.click("On to day 4")
  expect tab.texts(css(".asked .note")) == ["fiery, and needs a messenger"]
}

test "a tab that missed a striking out doesn't leave that pair alone with no warning" {
  is_first_closing = each(true, false)
  var moves = stamping(deal.deal(1).queue())
  if not is_first_closing { moves.extend([:close, :reopen]) }
  tab = open_saved(json.encode(Saved { moves }))
  miss_a_save(tab, Saved { moves: moves + [:strike(Pair { witch: :hester, animal: :goose })] })

  tab.click("Close the office")
  if is_first_closing { tab.click("Close it") }
  expect tab.count(css(".letter")) == 0 and lines(tab).size == 5
  tab.click("Close the office")
  expect tab.has_text(css("dialog"), "alone: Hester, Winifred.")
}

test "a tab that missed a fresh start shows no confession that doesn't count" {
  tab = open_office()
  tab.click("Winifred: Any cravings?")
  tab.click("Challenge Winifred’s appetite")
  tab.click(css(".suspects b", text: "Bryony"))
  miss_a_save(tab, Saved {})

  tab.click("Make the challenge")
  expect tab.count(css("dialog")) == 0 and tallies(tab) == ["0 of 4", "0"]
}

test "the day goes on while storage is full, and is saved once there's room" {
  tab = open_office()
  tab.click("Hester: Any fears?")
  tab.set_storage_full(true)
  uncover(tab, "Winifred", "Bryony")
  tab.click("Register Bryony & Winifred")

  tab.set_storage_full(false)
  tab.click("Hester: How is home?")
  tab.reload()
  expect lines(tab) == ["Bryony & Winifred (new)"] and tab.count(css(".asked")) == 3
}

test "a save that can't be read gives a clean first day" {
  damaged = each(
    `{"number":4,"moves":[{"ask":["kez`,
    `{"number":0,"moves":[]}`,
    `{"number":366,"moves":[]}`,
    `{"number":4,"moves":[{"stamp":{"witch":"goose","animal":"keziah"}}]}`,
  )

  tab = open_saved(damaged)
  tab.click("Open the office")
  tab.click("Register Hester & Winifred")
  expect tab.is_visible("Day 1") and lines(tab) == ["Hester & Winifred"]
}

const apology = "The saved day couldn’t be read, so the office is starting afresh."

test "the first screen says that a save couldn't be read, until play has been saved again" {
  tab = open_saved(`{"number":4,"moves":[{"ask":["kez`)
  expect tab.is_visible(apology)
  tab.click("Open the office")
  expect not tab.is_visible(apology)

  tab.reload()
  expect tab.is_visible(apology)
  tab.click("Open the office")
  tab.click("Hester: Any fears?")
  tab.reload()
  expect tab.texts(css(".asked .note")) == ["dreads scarecrows (fading)"]
  expect not tab.is_visible(apology)
}

test "someone with no save isn't told that it couldn't be read" {
  tab = open_tab("/")
  expect tab.is_visible("Open the office") and not tab.is_visible(apology)
}

const whole_save = `{"number":4,"moves":[{"ask":["keziah","home"]}],"starts":1}`

test "whatever is saved, the page either opens that game or says that it couldn't" {
  set_time_limit(120s)
  cut_off = List.filled_by(whole_save.size + 1, size => "{whole_save.first_bytes(size)}")
  garbled = [
    ("4", "366"), ("4", "0"), ("4", `"four"`), ("keziah", "nobody"), ("ask", "dance"), ("1", "-1"),
    (whole_save, "null"), (whole_save, "[]"),
  ].map(((right, wrong)) => whole_save.replace(right, wrong))

  tab = open_blank_tab()
  for saved in cut_off + garbled {
    tab.store(:local, "registry", saved)
    tab.visit("/")
    expect tab.is_visible("Day 4") == (saved == whole_save)
    expect tab.is_visible(apology) == (saved != whole_save)
  }
}

test "a tab that's open keeps its game when the save is spoiled, and saves it again" {
  tab = open_saved(whole_save)
  tab.store(:local, "registry", whole_save.first_bytes(20), is_heard: each(true, false))
  tab.click("Winifred: How is home?")
  tab.reload()
  expect tab.count(css(".asked")) == 2 and not tab.is_visible(apology)
}

// This leaves a note that's saved, and a line in the register that isn't.
fn open_with_an_unsaved_line() -> BrowserTab {
  tab = open_office()
  tab.click("Hester: How is home?")
  tab.set_storage_full(true)
  tab.click("Register Hester & Winifred")
  tab.set_storage_full(false)
  expect is_warned(tab) and lines(tab) == ["Hester & Winifred"]
  tab
}

test "another tab's save wins over moves that weren't saved, and saving goes on" {
  tab = open_with_an_unsaved_line()
  other = open_tab("/")
  other.click("Winifred: Any fears?")
  other.close()

  notes: List<Text> = ["dreads scarecrows (fading)", "aloof, and needs company", "nothing borrowed"]
  for _ in 0..2 { tab.click("Hester: Any fears?") }
  expect tab.texts(css(".asked .note")) == notes
  expect tab.count(css(".entry")) == 0 and not is_warned(tab)

  tab.click("Register Hester & Winifred")
  tab.reload()
  expect lines(tab) == ["Hester & Winifred"] and tab.texts(css(".asked .note")) == notes
}

test "a tab with moves that weren't saved follows another to a new day" {
  (tab, other) = (open_with_an_unsaved_line(), open_tab("/"))
  choose_day(other, 4)
  expect tab.is_visible("Day 4") and tab.count(css(".asked, .entry")) == 0

  tab.click("Register Keziah & Winifred")
  for it in [tab, other] {
    expect lines(it) == ["Keziah & Winifred"]
    it.reload()
    expect lines(it) == ["Keziah & Winifred"]
  }
}

test "if no other tab has saved, the next move saves those that weren't, and the warning goes" {
  tab = open_with_an_unsaved_line()

  // Making room may have cleared or spoiled what was saved.
  tab.store(:local, "registry", each(tab.stored(:local, "registry"), none, "\{"))
  tab.click("Winifred: Any fears?")
  expect not is_warned(tab)
  tab.reload()
  expect lines(tab) == ["Hester & Winifred"]
  expect tab.texts(css(".asked .note")) == ["aloof, and needs company", "nothing borrowed"]
}

test "a confession that wasn't saved leaves the screen when another tab's save wins" {
  (tab, other) = (open_office(), open_office())
  tab.set_storage_full(true)
  challenge(tab, "Winifred", :appetite, "Bryony")
  if each(true, false) {
    tab.click("Back to the desk")
    tab.click("Winifred: Why swap?")
  }

  tab.set_storage_full(false)
  other.click("Next, please!")
  other.click("Griselda: Any fears?")
  expect tab.screen() == open_tab("/").screen()
}
