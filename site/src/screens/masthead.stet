// The top of the page, with the clerk's tally and the buttons that open dialogs.
import icons { Icon }
import ../office
import ../saving
import ./calendar { Calendar }
import ./casebook { Casebook }
import ./handbook { Handbook }
import ./scales { Scales }

type Drawer = scales | casebook | handbook | calendar

pub view Masthead() {
  var open: Drawer? = none

  // Another tab may close the office, or start a day, while the Scales are out.
  task put_the_scales_away {
    restart on saving.game_id, office.sitting.is_closed

    if @open == :scales { @open = none }
  }

  <header class="masthead" id="top">
    <h1>"The Registry of Familiars"</h1>
    <p class="tally">
      "Secret bonds found: " <b>"{office.sitting.uncovered.size} of {office.day.secrets().size}"</b>
    </p>
    <p class="tally">"Complaints: " <b>"{office.sitting.complaints.size}"</b></p>
    <nav>
      if not office.sitting.is_closed {
        <button on.click={@open = :scales}><Icon name={icons.scale}/>"Scales"</button>
      }
      <button on.click={@open = :casebook}><Icon name={icons.notebook_pen}/>"Casebook"</button>
      <button on.click={@open = :handbook}><Icon name={icons.book_open}/>"Handbook"</button>
      <button on.click={@open = :calendar}>
        <Icon name={icons.calendar}/>"Day {office.number}"
      </button>
    </nav>
  </header>
  match @open {
    some(:scales) => <Scales on.close={@open = none}/>
    some(:casebook) => <Casebook on.close={@open = none}/>
    some(:handbook) => <Handbook on.close={@open = none}/>
    some(:calendar) => <Calendar on.close={@open = none}/>
    none => {}
  }
}
