// Records a load or an empty run that he has already set out on. That's never advised, so it stands
// apart from the steps that are.
import ../rules/clock { Hour, hours_a_day }
import ../rules/desk { Offer, Step }
import ../rules/leg { Spot }
import ../rules/terms { Terms, max_days }
import ../rules/towns { Town }
import ../state
import ../words
import ./step_button { StepButton }

type Journey = loaded(Offer) | empty(Town)

fn Journey.step(self, hour: Hour) -> Step {
  match self {
    :loaded(offer) => :accept(offer.id, :earlier(hour))
    :empty(town) => :drive(town, :earlier(hour))
  }
}

// Why it can't have begun at `start`, if there's a reason.
fn Journey.problem(self, terms: Terms, start: Spot) -> Text? {
  match self {
    :empty(town) => {
      spare = terms.spare_hours(leg.empty_run(terms.truck, start, town).end)
      if spare < 0 { lateness(-spare) } else { none }
    }
    :loaded(Offer { load, .. }) => {
      short_by = terms.hours_short(start, load)
      match try terms.obstacle(start, load) {
        :too_heavy => "it's too heavy for your truck"
        :cannot_reach => "you'd be too late to load in {load.from.label} by {words.span(short_by)}"
        :too_late => lateness(short_by)
      }
    }
  }
}

fn lateness(hours: Int) -> Text { "you'd be home {words.span(hours)} late" }

pub view LateLoad(offer: Offer) {
  if state.terms.obstacle(state.trip.now, offer.load) is none {
    <LateRecord key={(offer.id, state.trip)} journey={:loaded(offer)}>
      "Took this load earlier?"
    </LateRecord>
  }
}

// It lists every town that the trip's clock allows, even one that it's now too late to start for.
pub view LateRun() {
  var chosen = state.terms.home
  live towns = Town.all.filter(town => {
    run = leg.empty_run(state.terms.truck, state.trip.now, town)
    town != run.start.town and state.terms.can_get_home(run.end)
  })

  live goal = [@chosen, state.terms.home].first_where(town => @towns.has(town)) else @towns.first()

  if @goal is some(goal) {
    <LateRecord key={state.trip} journey={:empty(goal)}>
      <label>
        "Left earlier, empty, for"
        <select value={goal} on.change={@chosen = value}>
          for town in @towns { <option value={town.name}>{town.label}</option> }
        </select>
      </label>
    </LateRecord>
  }
}

// `children` says what's being recorded. Each caller gives a key, so that an hour that he chose for
// one offer or trip is never used for another.
view LateRecord(journey: Journey, children: view()) {
  var chosen: Hour? = none
  live problem = journey.problem(state.terms, Spot { ..state.trip.now, hour: try @chosen })

  <section id="late" aria-label="Record it late">
    children()
    <label>
      "Set out on"
      <select value={edit @chosen}>
        <option value="">"Choose when"</option>
        // The real clock may be years ahead, but no deadline is past the trip's last possible day.
        for hour in state.trip.now.hour..min(state.now.hour, max_days * hours_a_day) {
          <option value="{hour}">{words.start_time(state.terms, hour)}</option>
        }
      </select>
    </label>
    if @chosen is some(hour) and @problem is none {
      <StepButton step={journey.step(hour)} class="small">"Record it"</StepButton>
    } else {
      <button class="small" disabled>"Record it"</button>
    }
    if @problem is some(reason) {
      <p role="alert" class="alert danger">"It can't be recorded from then, since {reason}."</p>
    }
  </section>
}
