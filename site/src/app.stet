import ./office
import ./screens/book { Book }
import ./screens/desk { Desk }
import ./screens/pairings { Pairings }
import ./screens/queue { Queue }

view Page() {
  <div class="office light">
    <header class="masthead">
      <h1>"The Registry of Familiars"</h1>
      <p class="tally">
        "Secret bonds found: "
        <b>"{office.sitting.uncovered.size} of {office.day.secrets().size}"</b>
      </p>
      <p class="tally">"Complaints: " <b>"{office.sitting.complaints.size}"</b></p>
    </header>
    <main>
      <Queue/>
      <div class="floor">
        <Desk/>
        <div class="decisions"><Pairings/><Book/></div>
      </div>
    </main>
  </div>
}
