// The first screen, with the Registrar's note to the new clerk.
import ../art/portrait { Portrait }
import ../office
import ../rules/cast { Character }
import ../saving

// These are only here to be looked at, so they give nothing away about the first day.
const parade: List<(Character, Character)> = [(:agatha, :toad), (:cordelia, :owl), (:keziah, :cat)]

pub view Welcome() {
  <main class="welcome">
    <h1>"The Registry of Familiars"</h1>
    if saving.is_unreadable {
      <p class="paper apology" role="alert">
        "The saved day couldn’t be read, so the office is starting afresh."
      </p>
    }
    <div class="parade">
      for (witch, animal) in parade key witch.name {
        <Portrait who={witch} manner={animal.habit(:manner)}/>
        <Portrait who={animal} manner={witch.habit(:manner)}/>
      }
    </div>
    <section class="paper memo">
      <p class="eyebrow">"From the Registrar, to the new clerk"</p>
      <p>
        "A witch and her familiar pick up each other’s ways. Keep a toad, and you’ll soon blink slowly and dread herons. "
        <b>"Several pairs in today’s queue have traded partners on the quiet,"</b>
        " and have borrowed their old ones back for the day."
      </p>
      <ol>
        <li>
          <b>"Question both halves."</b>
          " A habit that isn’t fading is the present partner’s, so look for one that the partner on paper doesn’t have."
        </li>
        <li>
          <b>"Say whose it is."</b>
          " Name the secret partner for any habit that isn’t fading, and they’ll tell you everything."
        </li>
        <li><b>"Register the old pairing, or the new."</b> " Not every swap was wise."</li>
      </ol>
      <p>"In a year, they’ll write to tell you how it went."</p>
      <button class="primary" on.click={office.enter()}>"Open the office"</button>
    </section>
  </main>
}
