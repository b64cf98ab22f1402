// The button that takes back the last change to the register, at the desk and on the Scales.
import icons { Icon }
import ../office

pub view TakeBack() {
  <button
    class="take-back"
    disabled={not office.sitting.can_take_back()}
    on.click={office.play(:take_back)}
  >
    <Icon name={icons.undo}/>
    "Take back"
  </button>
}
