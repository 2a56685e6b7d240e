// The trip sheet's rows and its text. It's made from the trip alone, so it holds nothing that's
// hoped for.
import fields

import ./rules/desk { Mode }
import ./rules/leg { Kind, Leg, Spot }
import ./rules/terms { Terms }
import ./rules/trip { Trip }
import ./words

pub data Row {
  id: Int,
  // The row of totals has no kind.
  kind: Kind?,
  title: Text,
  cargo: Text,
  times: Text,
  km: Int,
  freight: Int,
  running: Int,
  tolls: Int,
  crew: Int,
  net: Int,
}

pub Row is fields.Fields

// There's a row for each leg, with waits that follow one another joined, and then the totals.
pub fn rows(trip: Trip) -> List<Row> {
  claim result.is_empty() == trip.legs.is_empty()
  claim every row in result { row.net == row.freight - row.running - row.tolls - row.crew }

  // The total is what's booked, and the rows above it add up to that.
  claim if result.last() is some(totals) {
    totals.net == trip.booked() and totals.freight == trip.freight()
  }

  claim net_of_legs(result) == trip.booked()

  var found = List<Row>(), first = 0
  for last, each in trip.legs {
    invariant 0 <= first <= last and (first == last or last < trip.legs.size)
    invariant every row in found { row.net == row.freight - row.running - row.tolls - row.crew }
    invariant net_of_legs(found) == trip.legs[..first].sum(stretch => stretch.profit())

    if each.kind() == :waiting and trip.legs.get(last + 1)?.kind() == :waiting { continue }
    figures = total(trip.terms, trip.legs[first..last + 1])
    found.push(Row {
      ..figures,
      id: first,
      kind: each.kind(),
      title: title(each),
      cargo: cargo(each),
    })

    first = last + 1
  }

  if not trip.legs.is_empty() { found.push(total(trip.terms, trip.legs)) }
  found
}

pub fn heading(mode: Mode) -> Str {
  if mode == :real { "Trip sheet" } else { "Trip sheet for a practice trip" }
}

// The total leaves out the way home, and the hours that the truck has stood until `now`, until
// they're booked.
pub fn warning(trip: Trip, now: Spot) -> Text? {
  way_home = trip.terms.way_home(now)
  if way_home.km() == 0 { return none }
  pay = trip.unrecorded_pay(now)
  counting = if pay > 0 {
    ", counting {words.rupees(pay)} of unrecorded pay for the crew"
  } else {
    ""
  }

  "You aren't home yet. With no more loads, the {words.km(way_home.km())} home would cost "
    + "{words.rupees(way_home.cost())}, and the trip would end at "
    + "{words.rupees(trip.booked() - pay - way_home.cost())}{counting}."
}

// Plain text to send to the driver.
pub fn message(trip: Trip, now: Spot, mode: Mode) -> Text {
  deadline = words.end_time(trip.terms, trip.terms.deadline())
  var text = "{heading(mode)}: home to {trip.terms.home.label} by {deadline}"
  for row in rows(trip) {
    text.add("\n\n{row.title} ({row.cargo}), {words.km(row.km)}\n{row.times}\n")
    text.add("Freight {words.rupees(row.freight)}, diesel and wear {words.rupees(row.running)}, ")
    text.add(
      "tolls {words.rupees(row.tolls)}, crew {words.rupees(row.crew)}, net {words.rupees(row.net)}"
    )
  }

  if warning(trip, now) is some(note) { text.add("\n\n{note}") }
  text
}

fn total(terms: Terms, legs: [Leg]) -> Row {
  require not legs.is_empty()
  claim result.net == result.freight - result.running - result.tolls - result.crew
  claim result.tolls == legs.sum(each => each.tolls())
    and result.crew == legs.sum(each => each.crew)
  claim result.freight == legs.sum(each => each.freight())
  claim result.net == result.freight - legs.sum(each => each.cost())

  (start, end) = (legs[0].start.hour, legs[legs.size - 1].end.hour)
  Row {
    id: legs.size,
    kind: none,
    title: "Total",
    cargo: "Booked only",
    times: "{words.start_time_or_deadline(terms, start)} to {words.end_time(terms, end)}",
    km: legs.sum(each => Int(each.km())),
    freight: legs.sum(each => each.freight()),
    running: legs.sum(each => each.diesel + each.wear),
    tolls: legs.sum(each => each.tolls()),
    crew: legs.sum(each => each.crew),
    net: legs.sum(each => each.profit()),
  }
}

fn title(stretch: Leg) -> Text {
  (from, to) = (stretch.start.town, stretch.end.town)
  if from == to { from.label } else { "{from.label} → {to.label}" }
}

fn cargo(stretch: Leg) -> Text {
  if stretch.load is some(load) { return "{load.goods}, {words.tonnes(load.tonnes)}" }
  if stretch.kind() == :waiting { "Waiting" } else { "Empty" }
}

spec fn net_of_legs(listed: [Row]) -> Int {
  listed.sum(row => if row.kind is none { 0 } else { row.net })
}
