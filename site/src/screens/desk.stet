// The pair at the desk, side by side, each above their own papers.
import widgets/tabs
import ../art/portrait { Portrait }
import ../art/scenery { Wall }
import ../office
import ../rules/applicant { Applicant }
import ../rules/sitting { Question }
import ../saving
import ../words/confessions
import ../words/habits
import ../words/names
import ../words/talk
import ./interview { Interview }
import ./papers { Papers }

pub view Desk() {
  <tabs.Panel id="queue" class="desk">
    for who in [office.at_desk.witch, office.at_desk.animal] {
      <Half applicant={office.day.applicant(who)}/>
    }
  </tabs.Panel>
}

view Half(applicant: Applicant) {
  live who = applicant.who
  var words: Text = talk.greeting(applicant.who)
  var is_watching = false

  task greet_again {
    restart on saving.times_moves_lost

    @is_watching = false
    @words = talk.greeting(@who)
  }

  fn ask(question: Question) {
    if not office.play(:ask(@who, question)) { return }
    @is_watching = question == :habit(:manner)
    @words = match question {
      :habit(topic) => habits.account(applicant, topic)
      :home => talk.about_home(@who)
    }
  }

  fn ask_why() {
    @is_watching = false
    @words = confessions.reason(applicant)
  }

  <div class="half half-{@who.kind.name}">
    <div class="stage">
      <Wall/>
      <Portrait who={@who} manner={applicant.shows(:manner)}/>
      <div class="speech" role="status">
        <p class="bubble" class.seen={@is_watching} key={@words}>{@words}</p>
      </div>
    </div>
    <h2 class="counter"><span>{names.full_name(@who)}</span></h2>
    <Interview applicant={applicant} on.ask={ask(value)} on.ask_why={ask_why()}/>
    <Papers applicant={applicant}/>
  </div>
}
