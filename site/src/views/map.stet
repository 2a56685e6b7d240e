// The roads, the trip so far, and where the selected choice would leave the truck.
import ../rules/load { Load }
import ../rules/roads
import ../rules/towns { Town, Trade }
import ../state

// Latitudes and longitudes from Kutch round to Bengal. The map shows no borders, only this coast.
const coast = [
  (23.9, 67.5), (23.4, 68.5), (22.8, 69.4), (23.0, 70.3), (22.5, 70.0), (22.3, 69.0), (21.5, 69.7),
  (20.8, 70.6), (20.7, 71.0), (21.2, 72.1), (22.2, 72.4), (21.3, 72.6), (20.5, 72.9), (19.8, 72.7),
  (18.9, 72.8), (17.0, 73.3), (15.5, 73.7), (14.4, 74.4), (12.9, 74.8), (11.3, 75.7), (10.0, 76.2),
  (8.9, 76.5), (8.1, 77.5), (8.4, 78.1), (9.1, 78.4), (9.3, 79.1), (9.8, 79.0), (10.3, 79.3),
  (10.3, 79.9), (11.8, 79.8), (13.1, 80.3), (15.1, 80.1), (15.8, 80.4), (15.8, 80.9), (16.3, 81.3),
  (16.5, 82.2), (17.0, 82.4), (17.7, 83.3), (18.3, 84.1), (19.3, 84.9), (19.9, 86.3), (20.7, 87.0),
  (21.3, 86.9), (21.7, 87.8), (22.1, 88.1), (21.6, 88.3), (21.7, 89.4), (22.0, 90.6),
]

data Point { x: F64, y: F64 }

// `way` is how the route is driven, and gives the line its style.
data Line { from: Town, to: Town, way: Way }

table Way  | label: Str {
  driven   | "Driven"
  homeward | "Way home"
  empty    | "Empty"
  second   | "Second load"
  loaded   | "Loaded"
}

// A name goes below its town, unless that would cover a neighbour or a road.
table label_side(town: Town) -> Literal {
  :mumbai or :panaji or :kochi or :bengaluru => "west"
  :jabalpur or :chennai or :vizag or :patna or :delhi => "east"
  else                                       => "south"
}

fn project(latitude: F64, longitude: F64) -> Point {
  Point { x: (longitude - 68.0) * 22.5, y: (29.8 - latitude) * 24.0 }
}

fn place(town: Town) -> Point { project(town.latitude, town.longitude) }

fn spell(points: [Point]) -> Text {
  points.map(point => "{point.x.to_fixed(0)},{point.y.to_fixed(0)}").join(" ")
}

fn land() -> Text {
  shore = coast.map(((latitude, longitude)) => project(latitude, longitude))
  spell(shore + [project(31.0, 91.0), project(31.0, 67.0)])
}

// The loads of the selected offer's best lineup, in the order that they'd be carried.
live loads = {
  var found = List<Load>()
  if state.selected is some(offer) {
    advice = state.desk.advice_on(offer, state.forecast, state.real_hour)
    found = [offer.load]
    if advice is :valued(worth) and worth.best.pair is some(pair) {
      found = [pair.first, pair.second]
    }
  }

  found
}

live lines = {
  (here, home) = (state.trip.now.town, state.terms.home)
  var found =
    state.trip.legs.map(each => Line { from: each.start.town, to: each.end.town, way: :driven })
  if @loads.last() is some(last) {
    for i, load in @loads {
      free_in = if i == 0 { here } else { @loads[i - 1].to }
      found.push(Line { from: free_in, to: load.from, way: :empty })
      found.push(Line { from: load.from, to: load.to, way: if i == 0 { :loaded } else { :second } })
    }

    found.push(Line { from: last.to, to: home, way: :homeward })
  } else if not state.desk.is_finished {
    next = if state.best_choice.move is :drive(town) { town } else { here }
    found.push(Line { from: here, to: next, way: :empty })
    found.push(Line { from: next, to: home, way: :homeward })
  }

  found.filter(line => line.from != line.to)
}

pub view RoadMap() {
  <figure class="panel">
    <svg
      viewBox="0 0 500 535"
      role="img"
      aria-label="A road map, with the truck in {state.trip.now.town.label}"
    >
      <polygon class="land" points={land()}/>
      for i, road in roads.all key i {
        <polyline class="road" points={spell([place(road.from), place(road.to)])}/>
      }
      for i, line in @lines key i {
        <polyline
          class="route way-{line.way.name}"
          points={spell(roads.towns_along(line.from, line.to).map(place))}
        />
      }
      for town in Town.all { <TownMark town={town}/> }
      <Lorry at={place(state.trip.now.town)}/>
    </svg>
    <Legend/>
  </figure>
}

view TownMark(town: Town) {
  at = place(town)
  is_named = town == state.trip.now.town or @loads.any(load => load.to == town)

  <g class="town" class.named={is_named}>
    if town == state.terms.home { <circle class="home" cx={at.x} cy={at.y} r="9.5"/> }
    <circle class="trade-{town.trade.name}" cx={at.x} cy={at.y} r="5.5"/>
    <text class={label_side(town)} x={at.x} y={at.y}>{town.label}</text>
  </g>
}

view Lorry(at: Point) {
  <g class="lorry" style.translate="{at.x}px {at.y}px">
    <path class="body" d="M-16 -29h21v15h-21z"/>
    <path class="cab" d="M5 -26h7l4 6v6h-11z"/>
    <circle cx="-9" cy="-13" r="3.2"/>
    <circle cx="10" cy="-13" r="3.2"/>
  </g>
}

view Legend() {
  <figcaption>
    <p>
      "Return freight:"
      for trade in Trade.all {
        <span>
          <svg width="12" height="12" aria-hidden="true">
            <circle class="trade-{trade.name}" cx="6" cy="6" r="5"/>
          </svg>
          {trade.label}
        </span>
      }
    </p>
    <p>
      for way in Way.all.reversed() {
        if way == :second and @loads.size < 2 { continue }
        <span>
          <svg width="24" height="12" aria-hidden="true">
            <polyline class="way-{way.name}" points="3,6 21,6"/>
          </svg>
          {way.label}
        </span>
      }
    </p>
  </figcaption>
}
