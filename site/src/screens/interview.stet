// The questions that the clerk can ask, and the notes that are taken of the answers.
import icons { Icon }
import ../office
import ../rules/applicant { Applicant }
import ../rules/sitting { Question }
import ../rules/traits { Habit }
import ../saving
import ../words/names
import ./challenge { ChallengeDialog }

const questions: List<Question> = [:habit(:manner), :habit(:fear), :habit(:appetite), :home]

table wording(question: Question) -> Str {
  :habit(:manner)   => "Watch closely"
  :habit(:fear)     => "Any fears?"
  :habit(:appetite) => "Any cravings?"
  :home             => "How is home?"
}

pub view Interview(applicant: Applicant, on.ask: Question, on.ask_why) {
  live who = applicant.who
  var challenged: Habit? = none

  task drop_the_challenge {
    restart on saving.times_moves_lost

    @challenged = none
  }

  <section class="paper interview" aria-label="Notes on {names.name(@who)}">
    for i, question in questions key i {
      is_asked = office.sitting.has_asked(@who, question)

      <div class="question" class.asked={is_asked}>
        <button
          class="ask"
          aria-label="{names.name(@who)}: {wording(question)}"
          on.click={on.ask(question)}
        >
          <QuestionIcon question={question}/>
          {wording(question)}
        </button>
        <span class="note">
          if is_asked { {note(applicant, question)} }
        </span>
        if question is :habit(topic) and office.sitting.can_challenge(@who, topic) {
          <button
            class="whose"
            aria-label="Challenge {names.name(@who)}’s {topic.name}"
            on.click={@challenged = applicant.shows(topic)}
          >
            "Whose?"
          </button>
        }
      </div>
    }
    if office.sitting.confessed_pair(@who) is not none {
      <div class="question">
        <button class="ask" aria-label="{names.name(@who)}: Why swap?" on.click={on.ask_why()}>
          <Icon name={icons.heart}/>
          "Why swap?"
        </button>
        <span class="note secret">"really bonded to {names.name(applicant.bonded)}"</span>
      </div>
    }
  </section>
  if @challenged is some(habit) {
    <ChallengeDialog applicant={applicant} habit={habit} on.close={@challenged = none}/>
  }
}

view QuestionIcon(question: Question) {
  match question {
    :habit(:manner) => <Icon name={icons.eye}/>
    :habit(:fear) => <Icon name={icons.ghost}/>
    :habit(:appetite) => <Icon name={icons.utensils}/>
    :home => <Icon name={icons.house}/>
  }
}

pub fn note(applicant: Applicant, question: Question) -> Text {
  who = applicant.who
  :habit(topic) = question else return "{who.temper.name}, and needs {who.need.label}"
  habit = applicant.shows(topic) else return "nothing borrowed"
  if applicant.is_fading(habit) { "{habit.label} (fading)" } else { habit.label }
}
