// The dialog for choosing another day, or starting this one over.
import widgets/dialog
import ../office
import ../rules/deal { DayNumber, last_day }

pub view Calendar(on.close) {
  // This begins blank, so that a stray Enter can't wipe the day.
  var chosen: DayNumber? = none

  fn start() {
    if office.start_day(@chosen else return) { on.close() }
  }

  <dialog.Dialog aria-label="Choose a day" on.close={on.close()}>
    <form on.submit={start()}>
      <h2>"Choose a day"</h2>
      <label>
        "Day, from 1 to {last_day}"
        <input inputmode="numeric" autofocus value={edit @chosen}/>
        <small>
          "A day has the same queue for everyone. Starting one clears your notes and the register. "
          "To start today over, choose {office.number}."
        </small>
      </label>
      <footer>
        <button type="button" on.click={on.close()}>"Never mind"</button>
        <button class="primary" disabled={@chosen is none}>"Start that day"</button>
      </footer>
    </form>
  </dialog.Dialog>
}
