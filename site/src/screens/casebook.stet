// Everyone's papers and the clerk's notes, in one table that can be searched.
import fields
import extra/data_table
import widgets/dialog
import ../art/portrait { Cameo }
import ../office
import ../rules/applicant { Applicant }
import ../rules/cast { Character }
import ../rules/sitting { Question }
import ../rules/traits { Topic }
import ../words/names { name }
import ./interview { note }

data Entry {
  who: Character,
  ticket: Int,
  name: Text,
  own: Text,
  borrowed: Text,
  home: Text,
  secret: Text,
}

Entry is fields.Fields

fn entry_for(who: Character) -> Entry {
  applicant = office.day.applicant(who)

  Entry {
    who,
    ticket: office.ticket_of(who),
    name: name(who),
    own: who.habits.map(habit => habit.label).join(", "),
    borrowed: notes(
      applicant,
      Topic.all
        .filter(topic => applicant.shows(topic) is not none)
        .map(topic => Question.habit(topic)),
    ),
    home: notes(applicant, [:home]),
    secret: if office.sitting.confessed_pair(who) is none { "" } else { name(applicant.bonded) },
  }
}

fn notes(applicant: Applicant, questions: [Question]) -> Text {
  asked = questions.filter(question => office.sitting.has_asked(applicant.who, question))
  asked.map(question => note(applicant, question)).join(", ")
}

pub view Casebook(on.close) {
  live entries = office.queue.flat_map(pair => [entry_for(pair.witch), entry_for(pair.animal)])
  live columns = [
    data_table.column("name", "Name"),
    data_table.column("ticket", "Ticket"),
    data_table.column("own", "Own habits", sortable: false, cell_class: "own"),
    data_table.column("borrowed", "Borrowed habits", sortable: false, cell_class: "wrap"),
    data_table.column("home", "At home", cell_class: "wrap"),
    data_table.column("secret", "Secret bond"),
  ]
  live table = data_table.table(@entries, entry => entry.name, @columns)

  <dialog.Dialog class="casebook" aria-label="Casebook" on.close={on.close()}>
    <header>
      <h2>"Casebook"</h2>
      <data_table.Search table={@table} label="Search for a habit"/>
    </header>
    <data_table.Table table={@table} label="Today’s queue">
      view cell(entry, field) {
        match field {
          "name" => <span class="named"><Cameo who={entry.who}/><b>{entry.name}</b></span>
          "borrowed" | "home" | "secret" => <span class="note">
            {@table.cell_text(entry, field)}
          </span>
          else => "{@table.cell_text(entry, field)}"
        }
      }
    </data_table.Table>
    <footer><button on.click={on.close()}>"Put it away"</button></footer>
  </dialog.Dialog>
}
