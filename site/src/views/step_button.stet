import ../rules/desk { Step }
import ../state

// A step puts a new choice under the pointer, so the second half of a double click is ignored.
pub view StepButton(step: Step, children: view(), ...button) {
  <button on.click={if event.click_count < 2 { state.apply(step) }} ...>
    children()
  </button>
}
