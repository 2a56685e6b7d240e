// Which offers come along when a new trip replaces this one.
part of desk

// A new trip's desk, and what became of the held offers if the old trip was real.
pub data Handover { next: Desk, brought: Int, left_behind: Int }

pub fn Desk.hand_over(self, fresh: Trip, mode: Mode) -> Handover {
  spec coming = @offers.filter(offer => is_held_at_start(offer.load, @trip.terms, fresh))

  claim result.next.trip == fresh and result.next.mode() == mode and not result.next.is_finished

  // From one real trip to another come just the offers that are held until the start or later, in
  // their old order.
  claim if @mode() == :real and mode == :real {
    result.next.offers.size == coming.size and every i in 0..coming.size {
      is_same_offer(coming[i], @trip.terms, result.next.offers[i], fresh.terms)
    }
  }

  // Nothing comes to or from a practice trip.
  claim if mode != :real {
    every offer in result.next.offers { offer.broker is :made_up(_) }
  }

  claim if @mode() != :real and mode == :real { result.next.offers.is_empty() }

  claim result.brought
    == if @mode() == :real and mode == :real { result.next.offers.size } else { 0 }
  claim result.brought + result.left_behind
    == if @mode() == :real { @offers.count(offer => offer.load.held_until is not none) } else { 0 }

  var next = Desk(fresh, mode)
  if @mode() != :real { return Handover { next, brought: 0, left_behind: 0 } }
  held = @offers.count(offer => offer.load.is_held())
  if mode != :real { return Handover { next, brought: 0, left_behind: held } }

  morning = clock.morning_of(fresh.terms.first_day, @trip.terms.first_day)
  next.next_id = @next_id
  next.offers = @offers
    .filter(offer => offer.load.held_until is some(last) and last >= morning + fresh.now.hour)
    .map(offer => Offer { ..offer, load: offer.load.counted_from(morning) })
  brought = next.offers.size
  Handover { next, brought, left_behind: held - brought }
}

spec fn is_held_at_start(load: Load, old_terms: Terms, fresh: Trip) -> Bool {
  load.held_until is some(last)
    and by_calendar(old_terms.first_day, last) >= by_calendar(fresh.terms.first_day, fresh.now.hour)
}

// Nothing differs but how the two trips count the same loading times.
spec fn is_same_offer(before: Offer, old_terms: Terms, after: Offer, new_terms: Terms) -> Bool {
  (heard, brought) = (before.load, after.load)
  after.id == before.id
    and after.broker == before.broker
    and Load { ..brought, ready_from: none, held_until: none }
      == Load { ..heard, ready_from: none, held_until: none }
    and brought.ready_from.map(hour => by_calendar(new_terms.first_day, hour))
      == heard.ready_from.map(hour => by_calendar(old_terms.first_day, hour))
    and brought.held_until.map(hour => by_calendar(new_terms.first_day, hour))
      == heard.held_until.map(hour => by_calendar(old_terms.first_day, hour))
}
