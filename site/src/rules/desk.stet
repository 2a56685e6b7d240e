// A trip together with the offers that are open now. Its parts, in desk/, have the steps that the
// owner can take, the advice on the queue and the handover to the next trip.
import json { Json }

import ./advice { Advice, Worth, is_counteroffer }
import ./clock { Hour, by_calendar }
import ./forecast { Forecast, Move }
import ./leg { Spot }
import ./lineup { does_no_harm }
import ./load { Load, Price }
import ./market
import ./terms { Days, Terms, is_allowed, is_in_reach, no_detour_is_quicker, no_load_is_a_shortcut }
import ./towns { Town }
import ./trip { Trip, cost_until, has_added, has_hauled }
import ./truck { Truck }

part desk/steps, desk/steps_spec, desk/weighing, desk/handover

// A real broker's offer was entered by the owner. A made-up one answers one counteroffer, and then
// has either agreed to it or named his last price.
pub type Broker = real | made_up(limit: Price) | agreed | firm

pub data Offer { key id: Int, load: Load, broker: Broker }

pub fn Offer.is_settled(self) -> Bool { @broker is :agreed | :firm }

// A real trip has only the offers that the owner enters, and follows the real clock. A practice
// trip also has calls that are made up from `seed`.
pub type Mode = real | practice(seed: u32)

pub type Desk {
  pub readonly trip: Trip,
  // This is how the mode is saved. Read it with `mode()`.
  seed: u32?,
  pub readonly offers: List<Offer> = [],
  pub readonly is_finished: Bool = false,
  // The costs and the deadline that every leg was driven under, or none if they weren't all alike.
  pub readonly driven_under: Terms? = none,
  next_id: Int = 0,
}
  claim if @is_finished { @trip.now.town == @trip.terms.home }
  // An id names just one offer.
  claim every offer in @offers { offer.id < @next_id }
  // allow(slow-guard): a queue holds a handful of offers.
  claim every later in 0..@offers.size {
    every earlier in 0..later { @offers[earlier].id != @offers[later].id }
  }

// Saved trips have an older name for this field.
pub Desk is Json { driven_under as "terms" }

pub fn Desk.new(trip: Trip, mode: Mode) -> Desk {
  claim result.trip == trip and result.mode() == mode and not result.is_finished
  claim if mode == :real { result.offers.is_empty() }
  claim every offer in result.offers { offer.broker is :made_up(_) }

  seed: u32? = if mode is :practice(number) { number } else { none }
  driven_under: Terms? = if trip.legs.is_empty() { trip.terms } else { none }
  var desk = Desk { trip, seed, driven_under }
  desk.hear_calls()
  desk
}

pub fn Desk.mode(self) -> Mode { :practice(@seed else return :real) }

// Where the truck is taken to be. On a real trip, it has stood in its town since the trip's clock
// stopped. `real_hour` is the time by the real clock, which a practice or a finished trip ignores.
pub fn Desk.now(self, real_hour: Hour) -> Spot {
  claim result.town == @trip.now.town
  claim if @mode() == :real and not @is_finished {
    result.hour == max(@trip.now.hour, real_hour)
  } else {
    result.hour == @trip.now.hour
  }

  if @mode() != :real or @is_finished or real_hour <= @trip.now.hour { return @trip.now }
  Spot { ..@trip.now, hour: real_hour }
}

// On a practice trip, this adds the calls that are made up for the truck's town and hour.
fn Desk.hear_calls(edit self) {
  claim every offer in @offers { offer.id >= old @next_id or (old @offers).has(offer) }
  claim every offer in old @offers { @offers.has(offer) }
  claim if @mode() == :real { identical(@offers, old @offers) }

  :practice(seed) = @mode() else return
  for call in market.calls(seed, @trip.now) { @add(call.load, :made_up(call.limit)) }
}

fn Desk.add(edit self, load: Load, broker: Broker) {
  @offers.push(Offer { id: @next_id, load, broker })
  @next_id += 1
}
