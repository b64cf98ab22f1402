// The Scales, on which the clerk weighs the register, a circle at a time.
import widgets/dialog
import ../office
import ../rules/amendments
import ../rules/cast { Character, Pair }
import ../rules/circles { Circle }
import ../rules/forecast
import ../words/figures
import ../words/names { name, pair_name }
import ./ring { Legend, Ring }
import ./take_back { TakeBack }

pub view Scales(on.close) {
  <dialog.Dialog class="scales" aria-label="The Scales" on.close={on.close()}>
    <header>
      <h2 tabindex="-1" autofocus>"The Scales"</h2>
      <p class="forecast" role="status">
        "The day’s forecast: " <b>{figures.hearts(office.days_forecast)}</b>
      </p>
    </header>
    <div class="circles">
      <p class="hint">"Every figure is in hearts. Ask “How is home?” to narrow them."</p>
      <Legend/>
      for circle in circles.of(office.sitting) key pair_name(circle.tickets[0]) {
        <Pan circle={circle}/>
      }
    </div>
    <footer tabindex="-1">
      <TakeBack/>
      <button on.click={on.close()}>"Put them away"</button>
    </footer>
  </dialog.Dialog>
}

view Pan(circle: Circle) {
  live numbers = names.listed(circle.tickets.map(pair => "{office.ticket_of(pair.witch)}"))
  live title = if circle.tickets.size == 1 { "Ticket {@numbers}" } else { "Tickets {@numbers}" }

  <section class="circle" aria-label={@title}>
    <header>
      <h3 class="eyebrow">{@title}</h3>
      <b class="total">{figures.hearts(forecast.total(office.sitting, circle.people()))}</b>
    </header>
    <div class="drawing">
      <Ring circle={circle}/>
      if circle.tickets.size > 1 {
        <div class="presets">
          <button
            aria-label="As on paper: {@title}"
            on.click={office.play(amendments.as_on_paper(office.sitting, circle))}
          >
            "As on paper"
          </button>
          <button
            aria-label="Let the swaps stand: {@title}"
            on.click={office.play(amendments.letting_swaps_stand(office.sitting, circle))}
          >
            "Let the swaps stand"
          </button>
        </div>
      }
    </div>
    <ul class="options">
      for pair in circle.pairings() key pair_name(pair) { <Option pair={pair}/> }
    </ul>
  </section>
}

view Option(pair: Pair) {
  live is_old = office.day.is_on_paper(pair)
  live left_alone = amendments.left_alone_by(office.sitting.register, pair).map(name)

  <li class="option" class.new={not @is_old} aria-label={pair_name(pair)} tabindex="-1">
    <p class="kind">
      if @is_old { "On paper, ticket {office.ticket_of(pair.witch)}" } else { "Uncovered bond" }
    </p>
    <Share who={pair.witch} partner={pair.animal}/>
    <Share who={pair.animal} partner={pair.witch}/>
    // These two buttons are in different places, so that a double click can't press both.
    if office.sitting.register.pairs.has(pair) {
      <span class="stamp">"Registered"</span>
      <button
        class="link"
        aria-label="Strike out {pair_name(pair)}"
        on.click={office.play(:strike(pair))}
      >
        "Strike out"
      </button>
    } else {
      <p class="cost" id="cost-{pair.witch.name}-{pair.animal.name}">
        if not @left_alone.is_empty() { "Would leave {names.listed(@left_alone)} alone." }
      </p>
      <button
        class="choose"
        aria-label="Choose {pair_name(pair)}"
        aria-describedby="cost-{pair.witch.name}-{pair.animal.name}"
        on.click={office.play(amendments.choosing(office.sitting, pair))}
      >
        "Choose"
      </button>
    }
  </li>
}

view Share(who: Character, partner: Character) {
  <p class="share">
    <b>{name(who)}</b>
    " "
    <span class="figure-of-hearts">
      {figures.range(forecast.for_one(office.sitting, who, partner))}
    </span>
  </p>
}
