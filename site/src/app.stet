import widgets/dialog
import ./office
import ./screens/book { Book }
import ./screens/desk { Desk }
import ./screens/masthead { Masthead }
import ./screens/pairings { Pairings }
import ./screens/post { Post }
import ./screens/queue { Queue }
import ./screens/welcome { Welcome }

view Page() {
  <div class="office light">
    if office.is_new_here {
      <Welcome/>
    } else {
      <Masthead/>
      if office.sitting.is_closed { <Post/> } else { <Hall key={office.number}/> }
    }
    <dialog.ConfirmDialog/>
  </div>
}

view Hall() {
  <main>
    <Queue/>
    <div class="floor">
      <Desk/>
      <div class="decisions"><Pairings/><Book/></div>
    </div>
  </main>
}
