import ./art/portrait { Portrait }
import ./rules/cast { Character }

view Page() {
  <main class="row">
    for who in Character.all {
      <div style.width="190px"><Portrait who={who}/></div>
    }
  </main>
}
