import ./screens/desk { Desk }
import ./screens/queue { Queue }

view Page() {
  <div class="office light">
    <header class="masthead"><h1>"The Registry of Familiars"</h1></header>
    <main>
      <Queue/>
      <div class="floor"><Desk/></div>
    </main>
  </div>
}
