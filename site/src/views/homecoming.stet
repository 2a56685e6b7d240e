// The end of a trip.
import ../rules/desk { Desk }
import ../rules/drivers { drive }
import ../rules/trip { Trip, begin }
import ../state
import ../words

pub view Homecoming() {
  trip = state.trip
  is_ahead = trip.booked() >= 0

  <article class="panel decision" class.tone-take={is_ahead} class.tone-pass={not is_ahead}>
    <header id="verdict">
      <small>"Home on time: {words.end_time(trip.plan, trip.now.hour)}"</small>
      <h2>
        "This trip {if is_ahead { "cleared" } else { "lost" }} {words.rupees(trip.booked().abs())}"
      </h2>
      <p>{mileage(trip)}</p>
    </header>
    if state.desk.seed is some(seed) and begin(trip.plan, trip.start) is some(fresh) {
      <Comparison fresh={Desk(fresh, seed)}/>
    }
  </article>
}

view Comparison(fresh: Desk) {
  live advised = drive(:follows_advice, fresh, state.forecast)
  live chased = drive(:chases_rates, fresh, state.forecast)
  live scale = max(state.trip.booked().abs(), max(@advised.booked().abs(), @chased.booked().abs()))

  <h3>"The same days and the same brokers, driven three ways"</h3>
  <ul>
    <Result label="Your way" trip={state.trip} scale={@scale}/>
    <Result label="Always following the advice" trip={@advised} scale={@scale}/>
    <Result label="Always taking the best rate a km" trip={@chased} scale={@scale}/>
  </ul>
  <small>
    "The other two never haggle, and the last goes home if one wait brings no load. "
    "The advice is best on average, but luck can beat it on any one trip."
  </small>
}

view Result(label: Str, trip: Trip, scale: Int) {
  <li class="result">
    <span>{label}</span>
    <strong class="figure">{words.rupees(trip.booked())}</strong>
    <div
      class="bar"
      class.loss={trip.booked() < 0}
      style.width="{trip.booked().abs() * 100 / max(scale, 1)}%"
    ></div>
    <small>{mileage(trip)}</small>
  </li>
}

fn mileage(trip: Trip) -> Text {
  "{words.km(trip.km(:loaded))} loaded, {words.km(trip.km(:empty))} empty and {words.span(trip.idle_hours())} waiting"
}
