import widgets/dialog
import ./office
import ./saving
import ./screens/book { Book }
import ./screens/desk { Desk }
import ./screens/masthead { Masthead }
import ./screens/pairings { Pairings }
import ./screens/post { Post }
import ./screens/queue { NextPlease, Queue }
import ./screens/unsaved { Unsaved }
import ./screens/welcome { Welcome }

// Every save goes through the one function that knows about other tabs.
claim never uses Storage.set except [saving.save]

view Page() {
  <div class="office light">
    if office.is_new_here {
      <Welcome/>
    } else {
      <Masthead/>
      if office.sitting.is_closed { <Post/> } else { <Hall key={saving.game_id}/> }
    }
    <dialog.ConfirmDialog/>
    if saving.is_unsaved { <Unsaved/> }
  </div>
}

view Hall() {
  // The buttons that lead here are at the foot of their screens.
  task start_at_the_top { Window.scroll_to("top") }

  <main>
    <Queue/>
    <div class="floor">
      <Desk/>
      <div class="decisions"><Pairings/><NextPlease/><Book/></div>
    </div>
  </main>
}
