import ./samples { desk_with }

test "a trip that was saved before its terms were kept is read as it was" {
  text = `{"trip":{"plan":{"truck":{"capacity":16.0,"pace":400,"handling_hours":6,`
    + `"diesel_price":92.00,"loaded_mileage":4.0,"empty_mileage":5.0,"wear_per_km":4.00,`
    + `"crew_per_day":1800},"home":"nagpur","first_day":"2027-03-01","days":10},`
    + `"start":{"town":"nagpur","hour":0},"now":{"town":"hyderabad","hour":21},`
    + `"legs":[{"start":{"town":"nagpur","hour":0},"end":{"town":"hyderabad","hour":21},`
    + `"load":{"goods":"Oranges","from":"nagpur","to":"hyderabad","tonnes":14.0,"price":27600},`
    + `"diesel":11500,"wear":2000,"crew":3150}]},"seed":904,"offers":[{"id":5,`
    + `"load":{"goods":"Goods","from":"hyderabad","to":"nagpur","tonnes":7.5,"price":21000},`
    + `"broker":"real"}],"is_finished":false,"next_id":6}`
  desk = json.decode_saved<Desk>(text)
  expect desk.trip.booked() == 8550 and desk.mode() == :practice(904) and desk.driven_under is none
  expect desk.offers.map(offer => offer.load.price) == [21_000]
  expect desk.offers[0].load.ready_from is none and desk.offers[0].load.held_until is none
}

test "a real trip is read and written with the names that earlier versions saved" {
  terms = `{"truck":{"capacity":16.0,"pace":400,"handling_hours":6,"diesel_price":92.00,`
    + `"loaded_mileage":4.0,"empty_mileage":5.0,"wear_per_km":4.00,"crew_per_day":1800},`
    + `"home":"nagpur","first_day":"2027-01-04","days":9}`
  text = `{"trip":{"plan":`
    + terms
    + `,"start":{"town":"nagpur","hour":0},`
    + `"now":{"town":"nagpur","hour":0},"legs":[]},"offers":[],"is_finished":false,`
    + `"terms":`
    + terms
    + `,"next_id":0}`
  expect json.decode_saved<Desk>(text) == desk_with(:real) and json.encode(desk_with(:real)) == text
}
