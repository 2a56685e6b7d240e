// Two loads in the order that they'd be carried, with any empty run and wait before each.
import ../rules/leg { Haul, Leg }
import ../rules/lineup { Pair }
import ../rules/load { Load }
import ../state
import ../words

pub view PairLineup(pair: Pair, first: Haul, second: Haul, edge_alone: Int) {
  <section id="pair" class="hoped">
    <h3>"Hoped for from the two loads"</h3>
    <ol>
      <Stages haul={first} load={pair.first} order="First" is_this={pair.leads}/>
      <Stages haul={second} load={pair.second} order="Then" is_this={not pair.leads}/>
    </ol>
    <p class="total">
      <span>"Both, after costs"</span><span>{words.rupees(first.profit() + second.profit())}</span>
    </p>
    <p id="alone">
      "Alone, this offer is {words.signed(edge_alone)} against passing. Each load is booked only when you take it."
    </p>
  </section>
}

view Stages(haul: Haul, load: Load, order: Str, is_this: Bool) {
  if haul.approach.km() > 0 {
    <Stage stretch={haul.approach}>
      "Empty to {load.from.label}, {words.km(haul.approach.km())}"
    </Stage>
  }
  if haul.stay is some(stay) {
    <Stage stretch={stay}>"Wait in {load.from.label}, {words.span(stay.hours())}"</Stage>
  }
  <Stage stretch={haul.carry}>
    <strong>"{order} {words.lane(load)}"</strong>
    <small>
      if is_this { "This offer: " }
      {words.cargo_and_price(load)}
    </small>
    <small>"Unloaded by {words.end_time(state.terms, haul.carry.end.hour)}"</small>
  </Stage>
}

view Stage(stretch: Leg, children: view()) {
  <li class="kind-{stretch.kind().name}">
    <div>children()</div>
    <span>{words.rupees(stretch.profit())}</span>
  </li>
}
