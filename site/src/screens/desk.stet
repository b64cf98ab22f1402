// The pair at the desk, side by side, each above their own papers.
import widgets/tabs
import ../art/portrait { Portrait }
import ../art/scenery { Wall }
import ../office
import ../rules/applicant { Applicant }
import ../rules/sitting { Question }
import ../words/habits
import ../words/names
import ../words/talk
import ./interview { Interview }
import ./papers { Papers }

pub view Desk() {
  <tabs.Panel id="queue" class="desk">
    for who in [office.at_desk.witch, office.at_desk.animal] {
      <Half applicant={office.day.applicant(who)}/>
    }
  </tabs.Panel>
}

view Half(applicant: Applicant) {
  live who = applicant.who
  var latest: Question? = none

  fn ask(question: Question) {
    office.play(:ask(@who, question))
    @latest = question
  }

  <div class="half half-{@who.kind.name}">
    <div class="stage">
      <Wall/>
      <Portrait who={@who} manner={applicant.shows(:manner)}/>
      <div class="speech" role="status"><Speech applicant={applicant} question={@latest}/></div>
    </div>
    <h2 class="counter"><span>{names.full_name(@who)}</span></h2>
    <Interview applicant={applicant} on.ask={ask(value)}/>
    <Papers applicant={applicant}/>
  </div>
}

view Speech(applicant: Applicant, question: Question?) {
  live words: Text = match question {
    none => talk.greeting(applicant.who)
    some(:home) => talk.about_home(applicant.who)
    some(:habit(topic)) => habits.account(applicant, topic)
  }

  <p class="bubble" class.seen={question == Question.habit(:manner)} key={@words}>{@words}</p>
}
