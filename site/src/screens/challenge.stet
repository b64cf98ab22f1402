// The dialog in which the clerk says whose habit someone has caught, and hears the answer.
import widgets/dialog
import ../art/face { Mood }
import ../art/portrait { Cameo, Portrait }
import ../office
import ../rules/applicant { Applicant }
import ../rules/cast { Character }
import ../rules/judging
import ../rules/sitting { Challenge }
import ../rules/traits { Habit }
import ../words/confessions
import ../words/names { name }
import ./papers { Habits }

pub view ChallengeDialog(applicant: Applicant, habit: Habit, on.close) {
  var named: Character? = none

  fn accuse(suspect: Character) {
    // Another tab may have uncovered this bond since the dialog opened.
    if not office.sitting.can_challenge(applicant.who, habit.topic) { return on.close() }

    challenge = Challenge { who: applicant.who, topic: habit.topic, suspect }
    if office.play(:challenge(challenge)) { @named = suspect } else { on.close() }
  }

  <dialog.Dialog class="challenge" aria-label="Challenge" on.close={on.close()}>
    if @named is some(suspect) {
      match judging.judge(applicant, habit.topic, suspect) {
        :confession => <Confession applicant={applicant}/>
        :accounted_for(partner) => <Complaint
          who={applicant.who}
          words={confessions.alibi(applicant, partner, habit)}
        />
        :wrong_suspect => <Complaint
          who={applicant.who}
          words={confessions.denial(suspect, habit)}
        />
      }
      <footer><button autofocus on.click={on.close()}>"Back to the desk"</button></footer>
    } else {
      <Suspects applicant={applicant} habit={habit} on.pick={accuse(value)} on.close={on.close()}/>
    }
  </dialog.Dialog>
}

// Choosing and challenging are two presses, so that a stray click can't bring a complaint.
view Suspects(applicant: Applicant, habit: Habit, on.pick: Character, on.close) {
  var chosen: Character? = none
  live suspects = office.queue
    .map(pair => if applicant.who.kind == :witch { pair.animal } else { pair.witch })
    .filter(who => who != applicant.on_paper)

  <h2 tabindex="-1" autofocus>
    "{name(applicant.who)} " <em>{habit.label}</em> ". Whose habit is that?"
  </h2>
  <p>
    if applicant.is_fading(habit) {
      "It’s fading, so it’s a former partner’s, and it won’t bring a confession."
    } else {
      "It isn’t fading, so it’s the present partner’s, whether on paper or in secret."
    }
  </p>
  <ul class="declared">
    <li><Suspect who={applicant.on_paper} detail="on paper"/></li>
    if applicant.earlier is some(former) { <li><Suspect who={former} detail="earlier bond"/></li> }
  </ul>
  <p>
    "Name the secret partner for a habit that isn’t fading, and they’ll confess, even if a partner in the papers has it too. Any other challenge brings a complaint."
  </p>
  <ul class="suspects">
    for suspect in @suspects {
      <li>
        <button class="plain" aria-pressed={@chosen == suspect} on.click={@chosen = suspect}>
          <Suspect who={suspect} detail="ticket {office.ticket_of(suspect)}"/>
        </button>
      </li>
    }
  </ul>
  <footer>
    <button on.click={on.close()}>"Never mind"</button>
    <button class="primary" disabled={@chosen is none} on.click={on.pick(@chosen else return)}>
      "Make the challenge"
    </button>
  </footer>
}

view Suspect(who: Character, detail: Str) {
  <span class="suspect">
    <Cameo who={who}/>
    <span><b>{name(who)}</b> " " <small>{detail}</small></span>
    <Habits who={who}/>
  </span>
}

view Complaint(who: Character, words: Str) {
  <h2>"{name(who)} lodges a complaint"</h2>
  <Line who={who} mood={:glum} words={words}/>
}

view Confession(applicant: Applicant) {
  <h2>"A secret bond: {names.pair_name(applicant.who.paired_with(applicant.bonded))}"</h2>
  <Line
    who={applicant.who}
    mood={:startled}
    words={confessions.admission(applicant.who, applicant.bonded)}
  />
  for who in [applicant.bonded, applicant.who] { <Reason applicant={office.day.applicant(who)}/> }
}

view Reason(applicant: Applicant) {
  var is_asked = false

  <div class="reason" aria-live="polite" tabindex="-1">
    if @is_asked {
      <Line who={applicant.who} mood={:calm} words={confessions.reason(applicant)}/>
    } else {
      <button class="primary" on.click={@is_asked = true}>
        "Why did you leave {name(applicant.on_paper)}, {name(applicant.who)}?"
      </button>
    }
  </div>
}

view Line(who: Character, mood: Mood, words: Str) {
  <div class="spoken spoken-{who.kind.name}">
    <Portrait who={who} mood={mood}/>
    <p class="bubble"><span class="sr-only">"{name(who)}: "</span>{words}</p>
  </div>
}
