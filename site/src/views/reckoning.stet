// The two halves of what a load is worth: what taking it books, and what may follow.
import ../rules/forecast { Outlook }
import ../rules/leg { Haul }
import ../state
import ../words

// It's `is_out_of_turn` if the load would do better after another.
pub view Ledger(haul: Haul, is_out_of_turn: Bool) {
  <section id="ledger">
    (approach, carry) = (haul.approach, haul.carry)
    <h3>
      "Booked if you take it" if is_out_of_turn { " now, alone" }
    </h3>
    <dl>
      <Line label="Freight" figure={words.rupees(carry.freight())}/>
      if approach.km() > 0 {
        <Line
          label="{words.km(approach.km())} empty to pickup"
          figure={words.rupees(-approach.diesel - approach.wear)}
        />
      }
      if haul.stay is some(stay) {
        <Line
          label="Waiting to load, {words.span(stay.hours())}"
          figure={words.rupees(-stay.cost())}
        />
      }
      <Line label="Diesel and wear, loaded" figure={words.rupees(-carry.diesel - carry.wear)}/>
      <Line label="Tolls" figure={words.rupees(-approach.tolls() - carry.tolls())}/>
      <Line
        label="Crew, {words.span(approach.hours() + carry.hours())}"
        figure={words.rupees(-approach.crew - carry.crew)}
      />
      <Line class="total" label="This load" figure={words.rupees(haul.profit())}/>
    </dl>
    <p>"Unloaded by {words.end_time(state.terms, carry.end.hour)}."</p>
  </section>
}

pub view HopedFor(haul: Haul, after: Outlook) {
  <section id="after" class="hoped">
    way_home = state.terms.way_home(haul.carry.end)
    <h3>"Hoped for after {haul.carry.end.town.label}"</h3>
    <dl>
      <Line label="Return freight" figure={haul.carry.end.town.trade.label}/>
      <Line label="Likely waiting" figure={words.span(after.likely_wait())}/>
      <Line label="Likely empty" figure={words.km(after.likely_empty_km())}/>
      <Line class="total" label="Rest of the trip" figure={words.rupees(after.rupees())}/>
    </dl>
    if way_home.km() > 0 {
      <p>
        "If no load comes, it's {words.km(way_home.km())} home empty, for {words.rupees(way_home.cost())}."
      </p>
    }
  </section>
}

view Line(label: Str, figure: Str, ...div) {<div ...><dt>{label}</dt><dd>{figure}</dd></div>}
