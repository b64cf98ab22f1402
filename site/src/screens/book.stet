// The register itself, with a line for each pair that has been stamped.
import icons { Icon }
import widgets/dialog
import ../office
import ../rules/outcome
import ../words/figures
import ../words/names { name, pair_name }
import ./take_back { TakeBack }

pub view Book() {
  var is_closing = false
  live pairs = office.sitting.register.pairs
  live left_out = outcome.in_ticket_order(office.day, outcome.households(office.sitting))
    .filter(home => home.partner is none)
    .map(home => name(home.writer))
  live is_final = office.first_closing is none
  live warning = warning_for(@is_final, @left_out)

  // Unlike an action, a task stops when its view goes. So an answer can't close a day that another
  // tab has started since the question was asked.
  task close_office {
    run while @is_closing

    // Another tab may play while the question is open. It's asked again if someone else has been
    // left out, or at the first closing, if anything that it said has changed.
    var warned_of = List<Text>(), told = ""
    while not @left_out.all(who => warned_of.has(who)) or (@is_final and told != @warning) {
      warned_of = @left_out
      told = @warning
      is_agreed = await dialog.confirm(
        "Close the office?",
        detail: told,
        accept: if warned_of.is_empty() { "Close it" } else { "Leave them alone" },
        decline: "Not yet",
      )
      if not is_agreed {
        @is_closing = false
        return
      }
    }

    office.play(:close)
    @is_closing = false
  }

  <section class="paper book" aria-label="The register" tabindex="-1">
    <header>
      <h3>"The register · {@pairs.size} of {office.queue.size}"</h3>
      <TakeBack/>
    </header>
    if @pairs.is_empty() { <p class="blank">"Nobody has been registered yet."</p> }
    // There's always room for a full register, so "Take back" doesn't move as lines come and go.
    <ol style.--tickets="{office.queue.size}">
      for pair in @pairs key pair_name(pair) {
        <li>
          <span class="entry">
            {pair_name(pair)}
            if not office.day.is_on_paper(pair) { <small>" (new)"</small> }
          </span>
          <button
            class="link"
            aria-label="Strike out {pair_name(pair)}"
            on.click={office.play(:strike(pair))}
          >
            "Strike out"
          </button>
        </li>
      }
    </ol>
    <p class="forecast">"The day’s forecast: " <b>{figures.hearts(office.days_forecast)}</b></p>
    <button class="close" class.primary={@left_out.is_empty()} on.click={@is_closing = true}>
      <Icon name={icons.mail}/>
      "Close the office"
    </button>
  </section>
}

fn warning_for(is_final: Bool, left_out: [Text]) -> Text {
  var sentences = List<Text>()
  if is_final {
    count = office.sitting.hidden_bonds().size
    hidden = if count == 0 { "no bonds are" } else { count.with_noun("bond is", "bonds are") }
    sentences.push("The seals will be final, even if you turn back the year.")
    sentences.push(
      "The forecast is {figures.hearts(office.days_forecast)}, and {hidden} still hidden."
    )
  }

  if not left_out.is_empty() {
    sentences.push(
      "These aren’t in the register, and will each spend the year alone: {left_out.join(", ")}."
    )
  }

  sentences.join(" ")
}
