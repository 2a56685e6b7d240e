// The spec functions that `Desk.apply` is proved against. They state the rules apart from its code.
part of desk

// When he says that he set out, if he's recording the step late.
spec fn hour_given(step: Step) -> Hour? {
  if step is :accept(_, :earlier(hour)) | :drive(_, :earlier(hour)) { hour } else { none }
}

spec fn is_possible(desk: Desk, step: Step, now: Spot) -> Bool {
  (terms, recorded) = (desk.trip.terms, desk.trip.now)
  if desk.is_finished and step is not :revise(_, _) { return false }
  if hour_given(step) is some(hour) and not (recorded.hour <= hour < now.hour) { return false }
  start = Spot { ..now, hour: hour_given(step) else now.hour }
  match step {
    :accept(id, _) => any offer in desk.offers {
      offer.id == id and is_allowed(terms, start, offer.load)
    }
    :pass(id) | :haggle(id, _) | :correct(id, _) => any offer in desk.offers { offer.id == id }
    :enter(_) => true
    :finish => now.town == terms.home
    :wait_for_calls => desk.mode() != :real and terms.spare_hours(now) >= 6 - now.hour % 6
    :drive(town, _) => terms.can_get_home(leg.empty_run(terms.truck, start, town).end)
    :wait_an_hour => desk.mode() != :real and terms.spare_hours(now) >= 1
    :revise(truck, days) => Terms { ..terms, truck, days }.can_get_home(recorded)
  }
}

spec fn is_booked(before: Trip, after: Trip, start: Spot, load: Load) -> Bool {
  haul = leg.haul(before.terms.truck, start, load)
  has_hauled(before, after, start, load)
    and after.freight() == before.freight() + load.price
    and after.cost() == before.cost() + cost_until(before, start) + haul.cost()
}

// What a step that isn't about an offer does to the trip.
spec fn has_taken_step(before: Trip, after: Trip, step: Step, start: Spot) -> Bool {
  rates = before.terms.truck
  match step {
    :drive(town, _) => has_added(before, after, [leg.empty_run(rates, start, town)])
    :wait_for_calls => has_added(before, after, [leg.wait(rates, start, 6 - start.hour % 6)])
    :wait_an_hour => has_added(before, after, [leg.wait(rates, start, 1)])
    :finish => after == before
    :revise(truck, days) => after.terms == Terms { ..before.terms, truck, days }
      and after.legs == before.legs
      and after.now == before.now
    else => true
  }
}

// The offer is held until `now` or later, and isn't the one that the step takes.
spec fn outlasts(offer: Offer, step: Step, now: Spot) -> Bool {
  offer.load.held_until is some(last)
    and now.hour <= last
    and not (step is :accept(id, _) and id == offer.id)
}

// A step changes only the offer that it names.
spec fn has_updated_queue(before: [Offer], after: [Offer], step: Step) -> Bool {
  match step {
    :pass(id) => any i in 0..before.size {
      before[i].id == id and after == before[..i] + before[i + 1..]
    }
    :enter(load) => after.size == before.size + 1
      and after[..before.size] == before
      and after[before.size].load == load
      and after[before.size].broker == :real
    :correct(id, load) => after.size == before.size and every i in 0..before.size {
      after[i] == if before[i].id == id { Offer { ..before[i], load } } else { before[i] }
    }
    :haggle(id, ask) => after.size == before.size and every i in 0..before.size {
      if before[i].id == id {
        has_answered(before[i], after[i], ask)
      } else {
        after[i] == before[i]
      }
    }
    :revise(_, _) => after == before
    else => true
  }
}

// A made-up broker pays what's asked or else his limit, for the same load, and answers only once.
spec fn has_answered(before: Offer, after: Offer, ask: Int) -> Bool {
  :made_up(limit) = before.broker else return after == before
  after.load.price == min(ask, limit)
    and after.broker == (if ask <= limit { Broker.agreed } else { Broker.firm })
    and after.id == before.id
    and after.load == Load { ..before.load, price: after.load.price }
}
