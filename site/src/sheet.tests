import ./rules/samples { fresh_trip, rice, terms_of }

test "only waits that follow one another share a row" {
  var trip = fresh_trip(terms_of(21))
  trip.wait(1)
  trip.wait(2)
  trip.carry(rice(:nagpur, :hyderabad, 30_000))
  trip.carry(rice(:hyderabad, :nagpur, 20_000))
  trip.wait(4)
  trip.drive_empty(:hyderabad)
  trip.drive_empty(:nagpur)
  expect rows(trip).map(row => (row.cargo, row.km, row.net)) == [
    ("Waiting", 0, -450),
    ("Rice, 15 t", 500, 10_950),
    ("Rice, 15 t", 500, 950),
    ("Waiting", 0, -600),
    ("Empty", 500, -15_850),
    ("Empty", 500, -15_850),
    ("Booked only", 2000, -20_850),
  ]
}
