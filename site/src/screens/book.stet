// The register itself, with a line for each pair that has been stamped.
import ../office
import ../words/names { pair_name }

pub view Book() {
  live pairs = office.sitting.register.pairs

  <section class="paper book" aria-label="The register" tabindex="-1">
    <h3>"The register · {@pairs.size} of {office.queue.size}"</h3>
    if @pairs.is_empty() { <p class="blank">"Nobody has been registered yet."</p> }
    <ol>
      for pair in @pairs key pair_name(pair) {
        <li>
          <span class="entry">
            {pair_name(pair)}
            if not office.day.is_on_paper(pair) { <small>" (new)"</small> }
          </span>
          <button
            class="link"
            aria-label="Strike out {pair_name(pair)}"
            on.click={office.play(:strike(pair))}
          >
            "Strike out"
          </button>
        </li>
      }
    </ol>
  </section>
}
