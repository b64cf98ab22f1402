// The register itself, with a line for each pair that has been stamped.
import icons { Icon }
import widgets/dialog
import ../office
import ../rules/outcome
import ../words/names { name, pair_name }

action close_office(left_out: List<Text>) {
  skip if running

  if not left_out.is_empty() {
    detail =
      "These aren’t in the register, and will each spend the year alone: {left_out.join(", ")}."
    if not await dialog.confirm(
      "Close the office?",
      detail: detail,
      accept: "Leave them alone",
      decline: "Not yet",
    ) {
      return
    }
  }

  office.play(:close)
}

pub view Book() {
  live pairs = office.sitting.register.pairs
  live left_out = outcome.households(office.sitting)
    .filter(home => home.partner is none)
    .map(home => name(home.writer))

  <section class="paper book" aria-label="The register" tabindex="-1">
    <h3>"The register · {@pairs.size} of {office.queue.size}"</h3>
    if @pairs.is_empty() { <p class="blank">"Nobody has been registered yet."</p> }
    <ol>
      for pair in @pairs key pair_name(pair) {
        <li>
          <span class="entry">
            {pair_name(pair)}
            if not office.day.is_on_paper(pair) { <small>" (new)"</small> }
          </span>
          <button
            class="link"
            aria-label="Strike out {pair_name(pair)}"
            on.click={office.play(:strike(pair))}
          >
            "Strike out"
          </button>
        </li>
      }
    </ol>
    <button class="close" class.primary={@left_out.is_empty()} on.click={close_office(@left_out)}>
      <Icon name={icons.mail}/>
      "Close the office"
    </button>
  </section>
}
