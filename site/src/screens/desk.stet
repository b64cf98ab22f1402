// The pair at the desk, side by side, each above their own papers.
import widgets/tabs
import ../art/portrait { Portrait }
import ../art/scenery { Wall }
import ../office
import ../rules/applicant { Applicant }
import ../words/names
import ./papers { Papers }

pub view Desk() {
  <tabs.Panel id="queue" class="desk">
    for who in [office.at_desk.witch, office.at_desk.animal] {
      <Half applicant={office.day.applicant(who)}/>
    }
  </tabs.Panel>
}

view Half(applicant: Applicant) {
  live who = applicant.who

  <div class="half half-{@who.kind.name}">
    <div class="stage">
      <Wall/>
      <Portrait who={@who}/>
    </div>
    <h2 class="counter"><span>{names.full_name(@who)}</span></h2>
    <Papers applicant={applicant}/>
  </div>
}
