// A circle's people, drawn in two columns with a line for each pairing. They stand in a ring, so no
// two lines cross.
import ../art/portrait { Cameo }
import ../office
import ../rules/cast { Character }
import ../rules/circles { Circle }
import ../rules/forecast
import ../words/figures
import ../words/names { name, pair_name }

data Seat { column: Int, row: Int }

// The ring starts at the top left, goes down the right side, and comes back up the left.
fn seat_of(who: Character, ring: [Character]) -> Seat {
  place = ring.find(who) else panic("they aren't in this circle")
  if place == 0 { return Seat { column: 0, row: 0 } }
  if place <= ring.size / 2 { return Seat { column: 1, row: place - 1 } }
  Seat { column: 0, row: ring.size - place }
}

pub view Ring(circle: Circle) {
  live ring = circle.in_a_ring()

  <div class="ring">
    // Each row is 2 high, and the picture is stretched to run through the middles of the faces.
    <svg class="threads" viewBox="0 0 1 {@ring.size}" preserveAspectRatio="none" aria-hidden="true">
      for pair in circle.pairings() key pair_name(pair) {
        (from, to) = (seat_of(pair.witch, @ring), seat_of(pair.animal, @ring))
        path = "M {from.column} {2 * from.row + 1} L {to.column} {2 * to.row + 1}"

        <g data-pair={pair_name(pair)}>
          if office.sitting.register.pairs.has(pair) { <path class="registered" d={path}/> }
          <path class={if circle.tickets.has(pair) { "on-paper" } else { "uncovered" }} d={path}/>
        </g>
      }
    </svg>
    for who in @ring { <Person who={who} seat={seat_of(who, @ring)}/> }
  </div>
}

view Person(who: Character, seat: Seat) {
  live is_alone = office.sitting.register.partner_of(who) is none
  live alone = figures.range(forecast.for_one(office.sitting, who, none))

  <div
    class="seat"
    class.right={seat.column == 1}
    class.alone={@is_alone}
    style.grid-row="{seat.row + 1}"
  >
    <Cameo who={who}/>
    <p>
      <b>{name(who)}</b>
      " "
      <small>
        if @is_alone { "is alone: " } else { "if alone: " }
        <span class="figure-of-hearts">{@alone}</span>
      </small>
    </p>
  </div>
}

pub view Legend() {
  <ul class="legend" aria-hidden="true">
    <li><svg class="threads"><path class="on-paper" d="M 0 6 H 26"/></svg>"on paper"</li>
    <li><svg class="threads"><path class="uncovered" d="M 0 6 H 26"/></svg>"uncovered"</li>
    <li><svg class="threads"><path class="registered" d="M 0 6 H 26"/></svg>"registered"</li>
  </ul>
}
