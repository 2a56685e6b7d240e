// The end of a trip.
import ../rules/desk { Desk }
import ../rules/drivers { drive }
import ../rules/forecast { Forecast }
import ../rules/trip { Trip, begin }
import ../state
import ../words
import ./trip_form { TripForm }

pub view Homecoming() {
  var is_starting = false

  trip = state.trip
  is_ahead = trip.booked() >= 0
  kept = state.desk.offers.size

  <article class="panel decision" class.tone-take={is_ahead} class.tone-pass={not is_ahead}>
    <header id="verdict">
      <small>"Home on time: {words.end_time(trip.terms, trip.now.hour)}"</small>
      <h2>
        "This trip {if is_ahead { "cleared" } else { "lost" }} {words.rupees(trip.booked().abs())}"
      </h2>
      <p>{mileage(trip)}</p>
    </header>
    if state.mode is :practice(seed) {
      if state.desk.driven_under is some(terms) and begin(terms, trip.start) is some(fresh) {
        <Comparison fresh={Desk(fresh, :practice(seed))}/>
      } else {
        <small>
          "A trip is compared with others only if its costs and deadline never changed."
        </small>
      }
    }
    if kept > 0 {
      <p id="kept">
        "{kept.with_noun("held offer is", "held offers are")} kept for the next trip."
      </p>
    }
    <p><button class="primary" on.click={@is_starting = true}>"Plan the next trip"</button></p>
  </article>
  if @is_starting { <TripForm on.close={@is_starting = false}/> }
}

view Comparison(fresh: Desk) {
  live forecast = Forecast(fresh.trip.terms)
  live advised = drive(:follows_advice, fresh, @forecast)
  live chased = drive(:chases_rates, fresh, @forecast)
  live amounts = [0, state.trip.booked(), @advised.booked(), @chased.booked()]
  live low = @amounts.min() else 0
  live range = max((@amounts.max() else 0) - @low, 1)

  <h3>"The same days and the same brokers, driven three ways"</h3>
  <ul>
    <Result label="Your way" trip={state.trip} low={@low} range={@range}/>
    <Result label="Always following the advice" trip={@advised} low={@low} range={@range}/>
    <Result label="Always taking the best rate a km" trip={@chased} low={@low} range={@range}/>
  </ul>
  <small>
    "The other two never haggle, and the last goes home if one wait brings no load. "
    "The advice is best on average, but luck can beat it on any one trip."
  </small>
}

// The bars share one scale, which starts at `low` rupees and covers `range` of them.
view Result(label: Str, trip: Trip, low: Int, range: Int) {
  <li class="result">
    <span>{label}</span>
    <strong class="figure">{words.rupees(trip.booked())}</strong>
    <div
      class="bar"
      class.loss={trip.booked() < 0}
      style.margin-left="{F64(min(trip.booked(), 0) - low) * 100.0 / F64(range)}%"
      style.width="{F64(trip.booked().abs()) * 100.0 / F64(range)}%"
    ></div>
    <small>{mileage(trip)}</small>
  </li>
}

fn mileage(trip: Trip) -> Text {
  "{words.km(trip.km(:loaded))} loaded, {words.km(trip.km(:empty))} empty and {words.span(trip.idle_hours())} waiting"
}
