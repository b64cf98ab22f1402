// The register itself, with a line for each pair that has been stamped.
import ../office
import ../words/figures
import ../words/names { pair_name }
import ./closing { CloseTheOffice }
import ./take_back { TakeBack }

pub view Book() {
  live pairs = office.sitting.register.pairs

  <section class="paper book" aria-label="The register" tabindex="-1">
    <header>
      <h3>"The register · {@pairs.size} of {office.queue.size}"</h3>
      <TakeBack/>
    </header>
    if @pairs.is_empty() { <p class="blank">"Nobody has been registered yet."</p> }
    // There's always room for a full register, so "Take back" doesn't move as lines come and go.
    <ol style.--tickets="{office.queue.size}">
      for pair in @pairs key pair_name(pair) {
        <li>
          <span class="entry">
            {pair_name(pair)}
            if not office.day.is_on_paper(pair) { <small>" (new)"</small> }
          </span>
          <button
            class="link"
            aria-label="Strike out {pair_name(pair)}"
            on.click={office.play(:strike(pair))}
          >
            "Strike out"
          </button>
        </li>
      }
    </ol>
    <p class="forecast">"The day’s forecast: " <b>{figures.hearts(office.days_forecast)}</b></p>
    <CloseTheOffice/>
  </section>
}
