// The warning that the game on screen isn't the saved one. It can't be dismissed.
pub view Unsaved() {
  // show_above_modals needs the warning to be an only child.
  <div>
    <p class="unsaved" role="alert" popover="manual" on.mount={Window.show_above_modals(element)}>
      "Your changes couldn’t be saved."
    </p>
  </div>
}
