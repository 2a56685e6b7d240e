// A slow second working of the advice, from README.md's words. It lists every lineup, and works out
// its own hours and costs, for the sample's truck. Only the forecast and the roads are shared.
import ./advice { Verdict }
import ./desk { Desk }
import ./forecast { Forecast }
import ./leg { Spot }
import ./load { Load }
import ./roads
import ./samples { fresh_trip, rice, terms_of }
import ./terms { Obstacle }
import ./towns { Town }

const days = 7

// There are few of each, so that loads join up and lineups tie.
const stops = [Town.nagpur, Town.raipur, Town.hyderabad]

type Stop = Int where 0 <= it <= 2
type Tier = Int where 1 <= it <= 4
type Shift = Int where 0 <= it <= 12

data Heard { from: Stop, is_onward: Bool, tier: Tier, weight: Tier, ready: Shift?, hold: Shift? }

type Queue = List<Heard> where it.size <= 6

// `offers` are places in the queue.
data PlainLineup { offers: List<Int>, edge: Int }

fn load_of(heard: Heard) -> Load {
  to = stops[(heard.from + (if heard.is_onward { 1 } else { 2 })) % 3]
  Load {
    ..rice(
      stops[heard.from],
      to,
      heard.tier * 9000,
      tonnes: if heard.weight == 4 { 16.1 } else { 16.0 },
    ),
    ready_from: heard.ready.map(shift => shift * 3),
    held_until: heard.hold.map(shift => ((heard.ready else 0) + 12 - shift) * 3),
  }
}

fn hours(from: Town, to: Town) -> Int { (roads.route(from, to).km * 12).ceil_div(400) }

// What the load books, and where it leaves the truck.
fn carried(start: Spot, load: Load) -> (Int, Spot) {
  if load.tonnes > 16.0 { fail Obstacle.too_heavy }
  loading = max(start.hour + hours(start.town, load.from), load.ready_from else 0)
  if load.held_until is some(last) and loading > last { fail Obstacle.cannot_reach }
  end = loading + 6 + hours(load.from, load.to)
  if end + hours(load.to, :nagpur) > days * 12 { fail Obstacle.too_late }

  (empty, loaded) = (roads.route(start.town, load.from), roads.route(load.from, load.to))
  running = (empty.km * 92).ceil_div(5) + empty.km * 4 + loaded.km * 27
  cost = running + empty.tolls + loaded.tolls + (end - start.hour) * 150
  (load.price - cost, Spot { town: load.to, hour: end })
}

fn all_lineups(forecast: Forecast, now: Spot, loads: [Load]) -> List<PlainLineup> {
  var orders = List<List<Int>>()
  for first in 0..loads.size {
    orders.push([first])
    for second in 0..loads.size {
      if second != first and loads[second].held_until is not none { orders.push([first, second]) }
    }
  }

  orders.filter_map(offers => {
    var at = now, booked = 0
    for offer in offers {
      (net, end) = carried(at, loads[offer]) catch _ { return none }
      booked += net
      at = end
    }

    hoped = forecast.at(at) else panic("it's in reach")
    some(PlainLineup {
      offers,
      edge: booked + hoped.rupees() - forecast.best_choice(now).outlook.rupees(),
    })
  })
}

fn expect_plain_advice(forecast: Forecast, now: Spot, loads: [Load]) -> List<Verdict> {
  var desk = Desk(fresh_trip(forecast.terms, from: Spot { ..now, hour: 0 }), :real)
  for load in loads { desk.apply(:enter(load), now.hour) }
  lineups = all_lineups(forecast, now, loads)
  passing = forecast.best_choice(now).outlook.rupees()
  expect desk.hoped_for(forecast, now.hour)
    == passing + max(0, lineups.map(it => it.edge).max() else 0)

  var verdicts = List<Verdict>()
  for i, load in loads {
    advised = desk.advice_on(desk.offers[i], forecast, now.hour)
    _ = carried(now, load) catch obstacle {
      expect advised == :ruled_out(obstacle) and not lineups.any(it => it.offers.has(i))
      continue
    }

    // A pair's places add up to less if its partner was added earlier.
    own = lineups
      .filter(it => it.offers.has(i))
      .sorted_by(it => (-it.edge, it.offers[0] != i, it.offers.size, it.offers.sum()))[0]
    without = lineups.filter(it => not it.offers.has(i)).map(it => it.edge).max() else 0
    break_even = load.price - own.edge + max(0, without)
    verdict: Verdict = if load.price >= break_even {
      if own.offers[0] == i { :accept } else { :next }
    } else {
      if break_even * 100 <= load.price * 115 { :counter } else { :pass }
    }

    :valued(worth) = advised else panic("it's allowed")
    expect (worth.verdict, worth.best.edge, worth.break_even) == (verdict, own.edge, break_even)
    expect worth.edge_alone == lineups.first_where(it => it.offers == [i])?.edge
    lined_up: List<Load> = if worth.best.pair is some(pair) {
      [pair.first, pair.second]
    } else {
      [load]
    }

    expect lined_up == own.offers.map(offer => loads[offer])
    verdicts.push(verdict)

    // The load that "Next" names is a "Take", and once he has taken it this one can be booked.
    if verdict == :next {
      first = desk.offers[own.offers[0]]
      expect desk.advice_on(first, forecast, now.hour) is :valued(named)
        and named.verdict == :accept
      var tried = copy desk
      for offer in [first, desk.offers[i]] { tried.apply(:accept(offer.id, :now), now.hour) }
      expect tried.trip.booked() + now.hour * 150 + worth.best.after.rupees() - passing == own.edge
    }
  }

  verdicts
}

test "the advice on any queue agrees with a plain list of every lineup" (
  queue: Queue,
  stop: Stop,
  hour: Shift,
) {
  set_time_limit(120s)

  // The goods tell apart two offers that are otherwise alike.
  loads = List.filled_by(queue.size, i => Load { ..load_of(queue[i]), goods: "Lot {i}" })
  _ = expect_plain_advice(Forecast(terms_of(days)), Spot { town: stops[stop], hour }, loads)
}

test "ties go to a lineup that begins with the offer, then the shorter, then the earlier partner" {
  (forecast, now) = (Forecast(terms_of(days)), Spot { town: :nagpur, hour: 1 })
  out = rice(:nagpur, :raipur, 40_000)
  back = Load { ..rice(:raipur, :nagpur, 40_000), held_until: 16 }
  twins = [out, back, Load { ..out, goods: "Dal" }, Load { ..back, goods: "Dal" }]
  expect expect_plain_advice(forecast, now, twins) == [:accept, :next, :accept, :next]

  // Either of these can follow the other, but neither can follow itself.
  held = Load { ..out, held_until: 40 }
  expect expect_plain_advice(forecast, now, [held]) == [:accept]
  expect expect_plain_advice(forecast, now, [held, held]) == [:accept, :accept]

  // At one of these prices, the return load adds just nothing to the outward one.
  cheap = Load { ..back, price: 1 }
  edges = all_lineups(forecast, now, [out, cheap]).map(it => it.edge)
  tie = 1 + edges[0] - edges[1]
  for price in tie - 1..=tie + 1 {
    expect expect_plain_advice(forecast, now, [out, Load { ..back, price }])
      == [:accept, if price < tie { :counter } else { :next }]
  }
}
