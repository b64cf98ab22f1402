// The row of tickets, by which the clerk calls a pair to the desk.
import widgets/tabs
import ../art/portrait { Cameo }
import ../office
import ../words/names

pub view Queue() {
  <tabs.Tabs
    id="queue"
    class="queue"
    aria-label="The queue"
    items={office.queue}
    selected={office.at_desk}
    on.select={office.call(value.witch)}
  >
    view label(pair) {
      <span class="ticket-number">"{office.ticket_of(pair.witch)}"</span>
      <span class="cameos"><Cameo who={pair.witch}/><Cameo who={pair.animal}/></span>
      <span class="ticket-names">{names.pair_name(pair)}</span>
    }
  </tabs.Tabs>
}
