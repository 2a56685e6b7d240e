// Where the truck stands, with what's booked and what's only hoped for side by side.
import ../rules/market
import ../state
import ../words

pub view Summary() {
  <dl class="summary">
    trip = state.trip
    <div id="now">
      <dt>"The truck is in"</dt>
      <dd class="figure">{trip.now.town.label}</dd>
      <dd>
        if state.desk.is_finished {
          "{words.end_time(trip.terms, trip.now.hour)}"
        } else {
          "{words.start_time_or_deadline(trip.terms, state.now.hour)}"
        }
      </dd>
    </div>
    <div id="deadline">
      <dt>"Home to {trip.terms.home.label} by"</dt>
      <dd class="figure">{words.date(trip.terms, trip.terms.days - 1)}</dd>
      <dd>
        if state.is_late {
          <strong class="danger">"{words.span(-state.spare_hours)} late at best"</strong>
        } else if state.spare_hours < 0 {
          "You're home"
        } else {
          "{words.span(state.spare_hours)} to spare"
        }
      </dd>
    </div>
    <div id="booked" class="sure">
      <dt>"Booked"</dt>
      <dd class="figure">{words.rupees(trip.booked())}</dd>
      <dd>"{words.rupees(trip.freight())} freight, less {words.rupees(trip.cost())} costs"</dd>
    </div>
    <div id="hoped" class="hoped">
      <dt>"Hoped for"</dt>
      <dd class="figure">{words.rupees(state.desk.hoped_for(state.forecast, state.real_hour))}</dd>
      <dd>"An average, from now until home"</dd>
      if not state.desk.is_finished and not market.has_load_for(trip.terms.truck) {
        <dd class="warning">
          <strong>"No typical load fits your truck, "</strong>
          "so its offers are compared with running home empty."
        </dd>
      }
    </div>
  </dl>
}
