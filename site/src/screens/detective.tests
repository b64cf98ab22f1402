// Plays whole days through the page, as a clerk who knows only the Handbook and what's on the
// screen.
import test_tabs { BrowserTab, css }
import ../rules/traits { Topic }
import ./clerk { call, open_after, question_about, tallies }

with test_tabs

data Clue { topic: Topic, habit: Text }
data Dossier { name: Text, ticket: Text, own_habits: List<Text>, clues: List<Clue> }

// `side` and `other_side` are the selectors of this half of the desk, and of the other.
fn interview(tab: BrowserTab, ticket: Str, name: Str, side: Str, other_side: Str) -> Dossier {
  declared = tab.texts(css("{other_side} .own .habit, {side} .earlier .habit"))
  var clues = List<Clue>()
  for place, topic in Topic.all {
    tab.click("{name}: {question_about(topic)}")
    note = tab.texts(css("{side} .note"))[place]
    habit = note.replace(" (fading)", "")
    is_fading = habit != note

    // The answer that's spoken agrees with the note, and a fading habit is in the papers.
    expect tab.has_text(css("{side} .bubble"), "fading") == is_fading
    expect declared.has(habit) or not is_fading
    if habit != "nothing borrowed" and not declared.has(habit) { clues.push(Clue { topic, habit }) }
  }

  Dossier { name, ticket, own_habits: tab.texts(css("{side} .own .habit")), clues }
}

fn interview_everyone(tab: BrowserTab) -> List<Dossier> {
  var dossiers = List<Dossier>()
  for ticket in tab.texts(css(".ticket-names")) {
    call(tab, ticket)
    names = ticket.split_text(" & ").list()
    dossiers.push(interview(tab, ticket, names[0], ".half-witch", ".half-animal"))
    dossiers.push(interview(tab, ticket, names[1], ".half-animal", ".half-witch"))
  }

  dossiers
}

// These six days have one each of the dealer's shapes of queue.
test "the screen alone is enough to uncover every swap, without a complaint" {
  set_time_limit(120s)
  (number, swaps) = each((360, 6), (361, 4), (362, 5), (363, 4), (364, 5), (365, 6))
  tab = open_after(number, [])

  dossiers = interview_everyone(tab)
  var confessed = List<Text>()
  for dossier in dossiers.filter(it => not it.clues.is_empty()) {
    suspects = dossiers.filter(it => dossier.clues.all(clue => it.own_habits.has(clue.habit)))
    expect not suspects.is_empty()
    if suspects.size > 1 or confessed.has(dossier.name) { continue }

    call(tab, dossier.ticket)
    tab.click("Challenge {dossier.name}’s {dossier.clues[0].topic.name}")
    tab.click(css(".suspects b", text: suspects[0].name))
    tab.click("Make the challenge")
    tab.click("Back to the desk")
    confessed.extend([dossier.name, suspects[0].name])
  }

  expect tallies(tab) == ["{swaps} of {swaps}", "0"]

  // No clue was a false one.
  expect dossiers.all(it => it.clues.is_empty() or confessed.has(it.name))
}
