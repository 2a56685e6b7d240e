// The made-up road table, and the route between any two towns. That's the shortest one, or if
// several are as short, the one with the lowest tolls.
import ./towns { Town }

pub type Km = Int where 0 <= it <= 100_000
pub type Toll = Int where 0 <= it <= 1_000_000

// A road runs both ways, and its toll in rupees is the same loaded or empty.
pub data Road { from: Town, to: Town, km: Km, toll: Toll }

// `next` is the first town that the route reaches.
pub data Route { km: Km, tolls: Toll, next: Town }

fn road(from: Town, to: Town, km: Km, toll: Toll) -> Road { Road { from, to, km, toll } }

pub const all: List<Road> = [
  road(:delhi, :jaipur, 280, 1500),
  road(:delhi, :kanpur, 490, 2600),
  road(:jaipur, :jaisalmer, 560, 1400),
  road(:jaipur, :ahmedabad, 680, 3200),
  road(:jaipur, :indore, 600, 2400),
  road(:jaipur, :kanpur, 520, 2300),
  road(:jaisalmer, :ahmedabad, 540, 1300),
  road(:ahmedabad, :indore, 390, 1600),
  road(:ahmedabad, :mumbai, 530, 2900),
  road(:indore, :mumbai, 590, 2700),
  road(:indore, :nagpur, 450, 1700),
  road(:indore, :jabalpur, 500, 1600),
  road(:kanpur, :jabalpur, 500, 1700),
  road(:kanpur, :patna, 580, 2500),
  road(:jabalpur, :patna, 700, 2400),
  road(:jabalpur, :nagpur, 280, 1200),
  road(:patna, :kolkata, 580, 2300),
  road(:kolkata, :cuttack, 420, 1900),
  road(:cuttack, :raipur, 540, 1800),
  road(:cuttack, :vizag, 460, 2100),
  road(:raipur, :nagpur, 290, 1300),
  road(:raipur, :jagdalpur, 290, 700),
  road(:jagdalpur, :vizag, 300, 600),
  road(:nagpur, :mumbai, 800, 4400),
  road(:nagpur, :pune, 710, 2900),
  road(:nagpur, :hyderabad, 500, 2400),
  road(:mumbai, :pune, 150, 1100),
  road(:pune, :hyderabad, 560, 2300),
  road(:pune, :panaji, 450, 1700),
  road(:pune, :bengaluru, 840, 4000),
  road(:panaji, :bengaluru, 590, 2200),
  road(:panaji, :kochi, 770, 2100),
  road(:hyderabad, :vizag, 620, 2800),
  road(:hyderabad, :bengaluru, 570, 2800),
  road(:hyderabad, :chennai, 630, 2700),
  road(:vizag, :chennai, 800, 3800),
  road(:bengaluru, :chennai, 350, 1700),
  road(:bengaluru, :kochi, 550, 2300),
  road(:chennai, :kochi, 690, 3000),
]

const routes: List<List<Route>> = Town.all.map(town => routes_to(town))

pub fn route(from: Town, to: Town) -> Route {
  if from == to { return Route { km: 0, tolls: 0, next: to } }
  routes[Int(to)][Int(from)]
}

// Every town along the route, with both ends.
pub fn towns_along(from: Town, to: Town) -> List<Town> {
  var towns: List<Town> = [from], at = from
  while at != to {
    at = route(at, to).next
    towns.push(at)
  }

  towns
}

// The route from each town to `goal`, by the Bellman-Ford method.
fn routes_to(goal: Town) -> List<Route> {
  var best: List<Route?> = Town.all.map(_ => none)
  best[Int(goal)] = Route { km: 0, tolls: 0, next: goal }
  for _ in Town.all {
    for link in all {
      for (from, next) in [(link.from, link.to), (link.to, link.from)] {
        rest = best[Int(next)] else continue
        (km, tolls) = (link.km + rest.km, link.toll + rest.tolls)
        if best[Int(from)] is some(known) and (known.km, known.tolls) <= (km, tolls) { continue }
        best[Int(from)] = Route { km, tolls, next }
      }
    }
  }

  best.map(found => found else panic("a town has no road to {goal.label}"))
}

// A route is one of the roads out of its town, followed by the route from that road's other end,
// and no other road out of the town would do better. Since every road has some length, it follows
// that a route's figures are the sums of its roads', and that no way at all beats it.
fn is_best_route(from: Town, to: Town) -> Bool {
  chosen = route(from, to)
  if from == to { return chosen.km == 0 and chosen.tolls == 0 }

  ways = all.filter(link => from == link.from or from == link.to).map(link => {
    next = if from == link.from { link.to } else { link.from }
    Route { km: link.km + route(next, to).km, tolls: link.toll + route(next, to).tolls, next }
  })

  ways.has(chosen)
    and ways.all(way => way.km > chosen.km or (way.km == chosen.km and way.tolls >= chosen.tolls))
}

// The build works this out, for every pair of towns.
const are_routes_best: Bool =
  all.all(link => link.km > 0) and Town.all.all(from => Town.all.all(to => is_best_route(from, to)))

pub proof fn every_route_is_the_best() { claim are_routes_best }

pub proof fn no_detour_is_shorter(from: Town, via: Town, to: Town) {
  claim route(from, to).km <= route(from, via).km + route(via, to).km
}
