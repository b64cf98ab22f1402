// The Registrar's report on the clerk's day.
import icons { Icon }
import ../office
import ../rules/applicant { Applicant }
import ../rules/kindest
import ../rules/outcome { Seal }
import ../rules/sitting { Sitting }
import ../rules/traits { Topic }
import ../words/names { name, pair_name }

pub view Report() {
  settled = office.first_closing else return

  <section class="report">
    <h2 tabindex="-1" autofocus>"One year later, the post comes"</h2>
    <ul class="seals">
      for seal in Seal.all { <Award settled={settled} seal={seal}/> }
    </ul>
    if office.has_closed_again {
      <p class="revised">
        "These seals are from the first closing. The register now brings {hearts(office.sitting)}."
      </p>
    }
    <Missed/>
    <Kindest/>
  </section>
}

view Missed() {
  live missed = office.sitting.hidden_bonds()

  if not @missed.is_empty() {
    <details class="missed">
      <summary>"What did I miss?"</summary>
      <ul>
        for pair in @missed key pair_name(pair) {
          <li><b>"{pair_name(pair)}: "</b>{giveaway(office.day.informant(pair))}</li>
        }
      </ul>
    </details>
  }
}

fn giveaway(informant: Applicant) -> Text {
  clues = Topic.all.filter_map(topic => informant.clue(topic)?.label)
  "{name(informant.who)} {clues.join(" and ")}, and could only have had that from {name(informant.bonded)}."
}

view Kindest() {
  advice = kindest.advice(office.sitting) else return

  <details class="kindest">
    <summary>"What would have been kindest?"</summary>
    <div class="paper">
      <h3>"In the register"</h3>
      <ul class="changes">
        for pair in advice.struck key pair_name(pair) {
          <li>"Strike out " <b>{pair_name(pair)}</b></li>
        }
        for pair in advice.added key pair_name(pair) {
          <li>
            "Add "
            <b>{pair_name(pair)}</b>
            if office.sitting.hidden_bonds().has(pair) { <em>" (a bond that’s still hidden)"</em> }
          </li>
        }
      </ul>
      <h3>"In hearts"</h3>
      <ul class="differences">
        for change in advice.differences {
          <li><b>{name(change.who)}</b>" would go from {change.before} to {change.after}"</li>
        }
      </ul>
    </div>
  </details>
}

view Award(settled: Sitting, seal: Seal) {
  live is_earned = outcome.has_earned(settled, seal)

  <li class.earned={@is_earned}>
    <span class="wax">
      match seal {
        :sharp_eye => <Icon name={icons.eye}/>
        :light_touch => <Icon name={icons.feather}/>
        :kind_heart => <Icon name={icons.heart}/>
      }
    </span>
    <div>
      <h3>
        {title(seal)} " "
        <small>
          if @is_earned { "awarded" } else { "withheld" }
        </small>
      </h3>
      <p>{citation(settled, seal)}</p>
    </div>
  </li>
}

table title(seal: Seal) -> Str {
  :sharp_eye   => "The Sharp Eye"
  :light_touch => "The Light Touch"
  :kind_heart  => "The Kind Heart"
}

fn citation(sitting: Sitting, seal: Seal) -> Text {
  (found, complaints) = (sitting.uncovered.size, sitting.complaints.size)
  match seal {
    :sharp_eye => "You found {found} of {sitting.day.secrets().size} secret bonds."
    :light_touch if complaints > 0 => "You drew {complaints.with_noun("complaint", "complaints")}."
    :light_touch if found == 0 => "Nobody complained, but you challenged nobody."
    :light_touch => "Nobody complained about you."
    :kind_heart => "{hearts(sitting)}."
  }
}

fn hearts(sitting: Sitting) -> Text {
  "{outcome.total_hearts(sitting)} hearts, of a possible {outcome.most_hearts(sitting.day)}"
}
