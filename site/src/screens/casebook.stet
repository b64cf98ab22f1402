// Everyone's papers and the clerk's notes, in one table that can be searched.
import fields
import extra/data_table
import widgets/dialog
import ../art/portrait { Cameo }
import ../office
import ../rules/applicant { Applicant }
import ../rules/cast { Character }
import ../rules/sitting { Question }
import ../rules/traits { Topic }
import ../words/names { name }
import ./interview { note }

data Entry {
  who: Character,
  ticket: Int,
  name: Text,
  own: Text,
  earlier: Text,
  borrowed: Text,
  home: Text,
  secret: Text,
}

Entry is fields.Fields

fn entry_for(who: Character) -> Entry {
  applicant = office.day.applicant(who)

  Entry {
    who,
    ticket: office.ticket_of(who),
    name: name(who),
    own: own_habits(who),
    earlier: applicant.earlier.map(former => "{name(former)}: {own_habits(former)}") else "none",
    borrowed: notes(applicant, Topic.all.map(topic => Question.habit(topic))),
    home: notes(applicant, [:home]),
    secret: if office.sitting.confessed_pair(who) is none { "" } else { name(applicant.bonded) },
  }
}

fn own_habits(who: Character) -> Text { who.habits.map(habit => habit.label).join(", ") }

fn notes(applicant: Applicant, questions: [Question]) -> Text {
  asked = questions.filter(question => office.sitting.has_asked(applicant.who, question))
  asked.map(question => note_in_full(applicant, question)).join(", ")
}

// At the desk, "nothing borrowed" stands beside its question. Here it has to say which that was.
fn note_in_full(applicant: Applicant, question: Question) -> Text {
  if question is :habit(topic) and applicant.shows(topic) is none { return nothing_borrowed(topic) }
  note(applicant, question)
}

table nothing_borrowed(topic: Topic) -> Str {
  :manner   => "no borrowed manner"
  :fear     => "no borrowed fear"
  :appetite => "no borrowed craving"
}

pub view Casebook(on.close) {
  live entries = office.queue.flat_map(pair => [entry_for(pair.witch), entry_for(pair.animal)])
  live columns = [
    data_table.column("name", "Name"),
    data_table.column("ticket", "Ticket"),
    data_table.column("own", "Own habits", sortable: false, cell_class: "own"),
    data_table.column("earlier", "Earlier bond", sortable: false, cell_class: "past"),
    data_table.column("borrowed", "Borrowed habits", sortable: false, cell_class: "wrap"),
    data_table.column("home", "At home", cell_class: "wrap"),
    data_table.column("secret", "Secret bond"),
  ]
  live table = data_table.table(@entries, entry => entry.name, @columns)

  <dialog.Dialog class="casebook" aria-label="Casebook" on.close={on.close()}>
    <header>
      <h2>"Casebook"</h2>
      <data_table.Search table={@table} label="Search for a habit"/>
    </header>
    <data_table.Table table={@table} label="Today’s queue">
      view cell(entry, field) {
        match field {
          "name" => <span class="named"><Cameo who={entry.who}/><b>{entry.name}</b></span>
          "borrowed" | "home" | "secret" => <span class="note">
            {@table.cell_text(entry, field)}
          </span>
          else => "{@table.cell_text(entry, field)}"
        }
      }
    </data_table.Table>
    <footer><button on.click={on.close()}>"Put it away"</button></footer>
  </dialog.Dialog>
}
