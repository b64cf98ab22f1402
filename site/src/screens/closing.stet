// The button that closes the office, and the question that it asks first.
import icons { Icon }
import widgets/dialog
import ../office
import ../rules/outcome
import ../words/figures
import ../words/names { name }

// What the clerk is asked to agree to. The default is to have agreed to nothing.
data Terms { words: Text = "", left_out: List<Text> = [] }

pub view CloseTheOffice() {
  var is_closing = false
  live is_first_closing = office.first_closing is none
  live left_out = outcome.in_ticket_order(office.day, outcome.households(office.sitting))
    .filter(home => home.partner is none)
    .map(home => name(home.writer))
  live terms = Terms { words: words_for(@is_first_closing, @left_out), left_out: @left_out }

  // The first closing settles the seals, so every word counts. A later one only needs the clerk's
  // say for each who'll be alone.
  fn has_to_ask(agreed: Terms) -> Bool {
    if @is_first_closing { return @terms != agreed }
    @terms.left_out.any(who => not agreed.left_out.has(who))
  }

  // Another tab may play while the question is open, so it may have to be asked again.
  fn get_agreement() -> Bool {
    var asked = Terms {}
    while has_to_ask(asked) {
      asked = @terms
      if not await ask(asked) { return false }
    }

    true
  }

  // Unlike an action, a task stops when its view goes. So an answer can't close a day that another
  // tab has started since the question was asked.
  task close_office {
    run while @is_closing

    if await get_agreement() { office.play(:close) }
    @is_closing = false
  }

  <button class="close" class.primary={@left_out.is_empty()} on.click={@is_closing = true}>
    <Icon name={icons.mail}/>
    "Close the office"
  </button>
}

fn ask(terms: Terms) -> Bool {
  await dialog.confirm(
    "Close the office?",
    detail: terms.words,
    accept: if terms.left_out.is_empty() { "Close it" } else { "Leave them alone" },
    decline: "Not yet",
  )
}

fn words_for(is_first_closing: Bool, left_out: [Text]) -> Text {
  var sentences = List<Text>()
  if is_first_closing {
    count = office.sitting.hidden_bonds().size
    hidden = if count == 0 { "no bonds are" } else { count.with_noun("bond is", "bonds are") }
    sentences.push("The seals will be final, even if you turn back the year.")
    sentences.push(
      "The forecast is {figures.hearts(office.days_forecast)}, and {hidden} still hidden."
    )
  }

  if not left_out.is_empty() {
    sentences.push(
      "These aren’t in the register, and will each spend the year alone: {left_out.join(", ")}."
    )
  }

  sentences.join(" ")
}
