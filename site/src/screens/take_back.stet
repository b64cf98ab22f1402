// The button that takes back the last change to the register, at the desk and on the Scales.
import icons { Icon }
import ../office

pub view TakeBack() {
  live can_take_back = office.sitting.can_take_back()

  // A button that's disabled drops the focus, but one that's replaced hands it to what's round it.
  <button
    key={@can_take_back}
    class="take-back"
    disabled={not @can_take_back}
    on.click={office.play(:take_back)}
  >
    <Icon name={icons.undo}/>
    "Take back"
  </button>
}
