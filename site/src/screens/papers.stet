// What an applicant hands over at the desk.
import ../art/portrait { Cameo }
import ../rules/applicant { Applicant }
import ../rules/cast { Character }
import ../words/names

pub view Papers(applicant: Applicant) {
  live who = applicant.who

  <section class="paper papers" aria-label="{names.name(@who)}’s papers">
    <h3>"{names.name(@who)}’s papers"</h3>
    <dl>
      <dt>"Own habits"</dt>
      <dd class="own"><Habits who={@who}/></dd>
      <dt>
        if @who.kind == :witch { "Home has" } else { "Serves as" }
      </dt>
      <dd class="gifts">{names.gifts(@who)}</dd>
      <dt>"Earlier bond"</dt>
      <dd class="earlier">
        if applicant.earlier is some(former) {
          <span class="named"><Cameo who={former}/>{names.full_name(former)}</span>
          <Habits who={former}/>
        } else {
          "none"
        }
      </dd>
    </dl>
  </section>
}

pub view Habits(who: Character) {
  <span class="habits">
    for habit in who.habits { <span class="habit">{habit.label}</span> " " }
  </span>
}
