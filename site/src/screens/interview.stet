// The questions that the clerk can ask, and the notes that are taken of the answers.
import icons { Icon }
import ../office
import ../rules/applicant { Applicant }
import ../rules/sitting { Question }
import ../words/names

const questions: List<Question> = [:habit(:manner), :habit(:fear), :habit(:appetite), :home]

table wording(question: Question) -> Str {
  :habit(:manner)   => "Watch closely"
  :habit(:fear)     => "Any fears?"
  :habit(:appetite) => "Any cravings?"
  :home             => "How is home?"
}

pub view Interview(applicant: Applicant, on.ask: Question) {
  live who = applicant.who

  <section class="paper interview" aria-label="Notes on {names.name(@who)}">
    for i, question in questions key i {
      is_asked = office.sitting.has_asked(@who, question)

      <div class="question" class.asked={is_asked}>
        <button
          class="ask"
          aria-label="{names.name(@who)}: {wording(question)}"
          on.click={on.ask(question)}
        >
          <QuestionIcon question={question}/>
          {wording(question)}
        </button>
        <span class="note">
          if is_asked { {note(applicant, question)} }
        </span>
      </div>
    }
  </section>
}

view QuestionIcon(question: Question) {
  match question {
    :habit(:manner) => <Icon name={icons.eye}/>
    :habit(:fear) => <Icon name={icons.ghost}/>
    :habit(:appetite) => <Icon name={icons.utensils}/>
    :home => <Icon name={icons.house}/>
  }
}

pub fn note(applicant: Applicant, question: Question) -> Text {
  who = applicant.who
  :habit(topic) = question else return "{who.temper.name}, and needs {who.need.label}"
  habit = applicant.shows(topic) else return "nothing borrowed"
  if applicant.is_fading(habit) { "{habit.label} (fading)" } else { habit.label }
}
