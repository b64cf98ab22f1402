import test_tabs { BrowserTab, css, wait }
import ../rules/deal
import ../rules/sitting { Move }
import ./clerk { call, open_after, open_office, uncover }

with test_tabs

test "the casebook has only what the clerk has learned" {
  tab = open_office()
  tab.click("Winifred: Watch closely")
  tab.click("Winifred: How is home?")
  uncover(tab, "Winifred", "Bryony")
  tab.click("Casebook")

  expect tab.texts(css("tbody .named")).size == 12
  expect tab.texts(css("tbody td:nth-child(2)")).join("") == "112233445566"
  expect tab.texts(css("tbody .own"))[1] == "puffs up, dreads scarecrows, craves dandelions"
  expect tab.texts(css("tbody .note")).filter(note => not note.is_empty())
    == ["arches a brow (fading), craves pickles", "fiery, and needs water", "Bryony", "Winifred"]
}

test "a search finds who owns a habit, and who has been seen with it" {
  tab = open_office()
  tab.click("Winifred: Any cravings?")
  tab.click("Casebook")
  tab.type("Search for a habit", "pickles")
  wait(1s)
  expect tab.texts(css("tbody .named")) == ["Winifred", "Bryony"]

  // Mudge and Tansy dread bells too, but haven't been asked.
  tab.type("Search for a habit", "bells")
  wait(1s)
  expect tab.texts(css("tbody .named")) == ["Griselda", "Bryony"]
}

test "the heading Name sorts the rows, and then reverses them" {
  by_name: List<Text> = [
    "Bryony", "Dorcas", "Griselda", "Hester", "Isolde", "Juniper", "Mudge", "Quibble", "Russet",
    "Tansy", "Winifred", "Zebedee",
  ]

  tab = open_office()
  tab.click("Casebook")
  tab.click("Name")
  expect tab.texts(css("tbody .named")) == by_name
  tab.click("Name")
  expect tab.texts(css("tbody .named")) == by_name.reversed()
}

test "a row says which question found nothing borrowed, and gives any earlier bond" {
  tab = open_office()
  tab.click("Winifred: Any fears?")
  tab.click("Casebook")
  expect tab.texts(css("tbody .note")).filter(note => not note.is_empty()) == ["no borrowed fear"]
  expect tab.has_text(css("tbody tr:nth-child(2)"), "no borrowed fear")
  expect tab.texts(css("tbody .past"))[..2]
    == ["Omen: bobs up and down, dreads scarecrows, craves raw eggs", "none"]

  tab.type("Search for a habit", "Omen")
  wait(1s)
  expect tab.texts(css("tbody .named")) == ["Hester"]
}

// These are in the desk's order, each with what the Casebook says if nothing was borrowed.
const questions: List<(Question, Text)> = [
  (:habit(:manner), "no borrowed manner"),
  (:habit(:fear), "no borrowed fear"),
  (:habit(:appetite), "no borrowed craving"),
  (:home, ""),
]

data Read { notes: List<Text>, earlier_name: Text?, earlier_habits: List<Text> }

fn read_at_the_desk(tab: BrowserTab, side: Str) -> Read {
  Read {
    notes: tab.texts(css("{side} .note")),
    earlier_name: tab.texts(css("{side} .earlier .named")).first().map(full => full.cut(' ').0),
    earlier_habits: tab.texts(css("{side} .earlier .habit")),
  }
}

// Over the 16 runs of a day, each applicant is asked every possible set of the four questions.
test "each row has just the notes and the earlier bond that the desk shows, and can be found by it" {
  set_time_limit(120s)
  (number, run) = (each(1, 4), each(0..16))
  var moves = List<Move>()
  for place, who in deal.deal(number).applicants.keys() {
    for bit, (question, _) in questions {
      if (((run + place) >> bit) & 1) == 1 { moves.push(:ask(who, question)) }
    }
  }

  tab = open_after(number, moves)
  var halves = List<Read>()
  for pair in tab.texts(css(".ticket-names")) {
    call(tab, pair)
    for side in [".half-witch", ".half-animal"] { halves.push(read_at_the_desk(tab, side)) }
  }

  tab.click("Casebook")
  listed = tab.texts(css("tbody .named"))
  for row, half in halves {
    borrowed = List.filled_by(3, i => half.notes[i].replace("nothing borrowed", questions[i].1))
    expect tab.texts(css("tbody tr:nth-child({row + 1}) .note"))
      == [borrowed.filter(note => not note.is_empty()).join(", "), half.notes[3], ""]
  }

  expect tab.texts(css("tbody .past")) == halves.map(half => match half.earlier_name {
    some(former) => "{former}: {half.earlier_habits.join(", ")}"
    none => "none"
  })

  // Each run searches for another row's earlier bond.
  row = run % halves.size
  former = halves[row].earlier_name else return
  for words in [former] + halves[row].earlier_habits {
    tab.type("Search for a habit", words)
    wait(1s)
    expect tab.texts(css("tbody .named")).has(listed[row])
  }
}

// A table that's too wide scrolls inside the dialog, which the test of every screen wouldn't see.
test "a full Casebook needs no sideways scrolling, on a phone or a tablet" {
  set_time_limit(120s)
  moves = deal.deal(365).applicants.keys().flat_map(who => questions.map(it => Move.ask(who, it.0)))
  tab = open_after(365, moves)
  tab.click("Casebook")
  for width in [320, 360, 768, 780, 1024] {
    tab.resize(width, 700)
    wait(1s)
    expect tab.bounding_box(css("table")).width <= tab.bounding_box(css("dialog > header")).width
    expect not tab.overflows_horizontally(css("td"))
  }
}
