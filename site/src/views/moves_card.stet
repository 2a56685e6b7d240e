// What the owner can do without a load: wait, move on empty, or go home.
import ../rules/clock
import ../rules/desk { step_for }
import ../rules/forecast { Choice, Move }
import ../rules/leg { Spot }
import ../rules/terms { Terms }
import ../state
import ../words
import ./late_record { LateRun }
import ./step_button { StepButton }

// Waiting and going home are listed wherever they rank, and other towns only if they rank this
// high.
const shortlist_size = 3

pub view MovesCard() {
  var shows_all = false
  live choices = state.forecast.choices(state.now)

  <article id="decision" class="panel decision tone-hope" aria-label="Without a load">
    best = state.best_choice
    <header id="verdict" aria-live="polite">
      <small>"Without a load, your best move is to"</small>
      <h2>{move_label(state.terms, state.now, best.move)}</h2>
      <p>
        if state.is_late {
          "It's {move_detail(state.terms, state.now, best.move)}. "
          "Nothing can be booked from now until you move the deadline, under Costs and deadline."
        } else if best.move == :finish {
          "More calls aren't likely to pay for the wait."
        } else {
          "Before you're home, expect about {words.span(best.outlook.likely_wait())} of waiting "
          "and {words.km(best.outlook.likely_empty_km())} empty."
        }
      </p>
    </header>
    <ul>
      for rank, choice in @choices key rank {
        if @shows_all
            or rank < shortlist_size
            or choice.move is not :drive(_)
            or choice.move == :drive(state.terms.home) {
          <MoveRow choice={choice} is_best={rank == 0}/>
        }
      }
    </ul>
    <p class="row">
      if state.mode != :real and state.spare_hours > 0 {
        // This isn't a StepButton, since it's pressed several times running to wait several hours.
        // That would ignore the quick presses, and scroll this out from under his finger.
        <button class="link" on.click={state.apply(:wait_an_hour)}>"Wait just an hour"</button>
      }
      if not @shows_all and @choices.size > shortlist_size {
        <button class="link end" on.click={@shows_all = true}>"Show every town in reach"</button>
      }
    </p>
    if state.is_behind { <LateRun/> }
  </article>
}

view MoveRow(choice: Choice, is_best: Bool) {
  label = move_label(state.terms, state.now, choice.move)
  is_real_wait = choice.move == :wait and state.mode == :real

  <li class="move">
    <div>
      if is_real_wait {
        <strong>{label}</strong>
      } else {
        <StepButton step={step_for(choice.move)} class.primary={is_best}>{label}</StepButton>
      }
      <small>{move_detail(state.terms, state.now, choice.move)}</small>
      if is_real_wait {
        <small>
          "There's nothing to press. Your standing is booked with your next load or run."
        </small>
      }
    </div>
    <p class="hoped">
      <strong>{words.rupees(choice.outlook.rupees())}</strong><span>"hoped for"</span>
    </p>
  </li>
}

pub fn move_label(terms: Terms, now: Spot, move: Move) -> Text {
  match move {
    :finish => "End the trip"
    :wait => {
      hour = now.hour + clock.hours_until_next_calls(now.hour)
      "Wait for the {words.time_of_day(hour % clock.hours_a_day)} calls"
    }
    :drive(_) if terms.is_late(now) => "Leave for home at once"
    :drive(town) if town == terms.home => "Drive home empty"
    :drive(town) => "Drive empty to {town.label}"
  }
}

fn move_detail(terms: Terms, now: Spot, move: Move) -> Text {
  match move {
    :finish => "You're home, and the costs stop."
    :wait => {
      stay = leg.wait(terms.truck, now, clock.hours_until_next_calls(now.hour))
      "{words.span(stay.hours())}, costing {words.rupees(stay.cost())}"
    }
    :drive(town) => {
      run = leg.empty_run(terms.truck, now, town)
      "{words.km(run.km())} in {words.span(run.hours())}, costing {words.rupees(run.cost())}"
    }
  }
}
