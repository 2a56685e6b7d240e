import ../rules/desk { Step }
import ../state
import ../words

// A step puts a new choice under the pointer, so the second half of a double click is ignored.
pub view StepButton(step: Step, children: view(), ...button) {
  <button on.click={if event.click_count < 2 { run(step) }} ...>
    children()
  </button>
}

// Records a step as begun at the trip's clock. It's never advised, so it stands apart from those
// that are. `children` says what's being recorded.
pub view LateRecord(step: Step, children: view()) {
  <section id="late" aria-label="Record it late">
    children()
    <StepButton step={step} class="link">
      "Record it as begun on {words.start_time(state.plan, state.trip.now.hour)}"
    </StepButton>
  </section>
}

// On a phone, what the step changed may be above the top of the screen.
fn run(step: Step) {
  state.apply(step)
  is_talk = step is :pass(_) | :haggle(_, _) | :correct(_, _)
  Window.scroll_into_view(if is_talk { "verdict" } else { "now" })
}
