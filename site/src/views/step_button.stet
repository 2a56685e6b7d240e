import ../rules/desk { Step }
import ../state

// A step puts a new choice under the pointer, so the second half of a double click is ignored.
pub view StepButton(step: Step, children: view(), ...button) {
  <button on.click={if event.click_count < 2 { run(step) }} ...>
    children()
  </button>
}

// On a phone, what the step changed may be above the top of the screen.
fn run(step: Step) {
  state.apply(step)
  is_talk = step is :pass(_) | :haggle(_, _) | :correct(_, _)
  Window.scroll_into_view(if is_talk { "verdict" } else { "now" })
}
