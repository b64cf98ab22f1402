// The pairings that the clerk could register for those at the desk, and what's known about each.
import icons { Icon }
import ../art/portrait { Cameo }
import ../office
import ../rules/cast { Character, Pair }
import ../rules/fortune { Harmony }
import ../words/names { name, pair_name }

pub view Pairings() {
  live on_paper = office.at_desk
  live secrets =
    [@on_paper.witch, @on_paper.animal].filter_map(who => office.sitting.confessed_pair(who))

  for pair in [@on_paper] + @secrets key pair_name(pair) { <Pairing pair={pair}/> }
}

view Pairing(pair: Pair) {
  live is_registered = office.sitting.register.pairs.has(pair)
  live is_old = office.day.is_on_paper(pair)

  <section class="paper pairing" class.new={not @is_old} aria-label={pair_name(pair)} tabindex="-1">
    <header>
      <span class="cameos"><Cameo who={pair.witch}/><Cameo who={pair.animal}/></span>
      <div>
        <p class="eyebrow">
          if @is_old { "On paper" } else { "Secret bond" }
        </p>
        <h2>{pair_name(pair)}</h2>
      </div>
    </header>
    <Outlook pair={pair}/>
    <footer data-longest={longest_obstacle(pair)}>
      if @is_registered {
        <span class="stamp">"Registered"</span>
      } else if office.sitting.can_stamp(pair) {
        <button
          class="primary"
          aria-label="Register {pair_name(pair)}"
          on.click={office.play(:stamp(pair))}
        >
          <Icon name={icons.stamp}/>
          "Register"
        </button>
      } else {
        <p class="obstacle">{obstacle(pair)}</p>
      }
    </footer>
  </section>
}

// Why a pairing can't be registered.
fn obstacle(pair: Pair) -> Text {
  [pair.witch, pair.animal]
    .filter_map(who => already_taken(who, try office.sitting.register.partner_of(who)))
    .join(" ")
}

// Nobody sees this text. The footer lays it out invisibly (register.css), so that its height stays
// the same as the register changes, and "Take back" doesn't move. An obstacle is at its longest
// when each half who has confessed is registered with their other partner.
fn longest_obstacle(pair: Pair) -> Text {
  is_old = office.day.is_on_paper(pair)
  [pair.witch, pair.animal]
    .filter(who => office.sitting.confessed_pair(who) is not none)
    .map(who => office.day.applicant(who))
    .map(it => already_taken(it.who, if is_old { it.bonded } else { it.on_paper }))
    .join(" ")
}

fn already_taken(who: Character, partner: Character) -> Text {
  "{name(who)} is registered with {name(partner)}."
}

// Needs and tempers aren't in the papers, so they show only once the clerk has asked.
view Outlook(pair: Pair) {
  <ul class="outlook">
    <NeedLine who={pair.witch} partner={pair.animal}/>
    <NeedLine who={pair.animal} partner={pair.witch}/>
    if office.sitting.has_asked(pair.witch, :home)
        and office.sitting.has_asked(pair.animal, :home) {
      <TemperLine pair={pair}/>
    }
  </ul>
}

view NeedLine(who: Character, partner: Character) {
  if not office.sitting.has_asked(who, :home) {
    <li class="unknown">
      <Icon name={icons.circle_dashed}/>
      "Ask {name(who)} about home"
      if not office.at_desk.has(who) { " (ticket {office.ticket_of(who)})" }
    </li>
  } else if fortune.is_need_met(who, partner) {
    <li class="good"><Icon name={icons.check}/>"{name(who)} gets {who.need.label}"</li>
  } else {
    <li class="bad"><Icon name={icons.x}/>"{name(who)} goes without {who.need.label}"</li>
  }
}

view TemperLine(pair: Pair) {
  live tempers = "{pair.witch.temper.name} and {pair.animal.temper.name}"

  match fortune.harmony(pair.witch.temper, pair.animal.temper) {
    :suits => <li class="good"><Icon name={icons.check}/>"Tempers suit: {@tempers}"</li>
    :rubs_along => <li><Icon name={icons.minus}/>"Tempers rub along: {@tempers}"</li>
    :grates => <li class="bad"><Icon name={icons.x}/>"Tempers grate: {@tempers}"</li>
  }
}
