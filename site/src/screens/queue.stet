// The row of tickets, by which the clerk calls a pair to the desk.
import icons { Icon }
import widgets/tabs
import ../art/portrait { Cameo }
import ../office
import ../rules/cast { Pair }
import ../words/names

pub view Queue() {
  <tabs.Tabs
    id="queue"
    class="queue"
    aria-label="The queue"
    items={office.queue}
    selected={office.at_desk}
    on.select={office.call(value.witch)}
  >
    view label(pair) {
      <span class="ticket-number">"{office.ticket_of(pair.witch)}"</span>
      <span class="cameos"><Cameo who={pair.witch}/><Cameo who={pair.animal}/></span>
      <span class="ticket-names">{names.pair_name(pair)}</span>
      <Marks pair={pair}/>
    }
  </tabs.Tabs>
}

// On a phone this is far below the queue, so it brings the desk back into view.
pub view NextPlease() {
  fn call_next() {
    office.call(office.queue[office.ticket_of(office.at_desk.witch) % office.queue.size].witch)
    Window.scroll_to("top")
  }

  <div class="next">
    <button on.click={call_next()}><Icon name={icons.concierge_bell}/>"Next, please!"</button>
  </div>
}

view Marks(pair: Pair) {
  live halves = [pair.witch, pair.animal]

  <span class="ticket-marks">
    if @halves.any(who => office.sitting.confessed_pair(who) is not none) {
      <span title="A swap has been uncovered">
        <Icon name={icons.arrow_left_right}/>
        <span class="sr-only">"swapped"</span>
      </span>
    }
    if @halves.all(who => office.sitting.register.partner_of(who) is not none) {
      <span title="Both are registered">
        <Icon name={icons.stamp}/>
        <span class="sr-only">"registered"</span>
      </span>
    }
  </span>
}
