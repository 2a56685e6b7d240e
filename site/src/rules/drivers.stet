// Two ways of driving a whole trip unattended. They check the forecast, and give the owner
// something to compare a practice trip with.
import ./clock
import ./desk { Desk, Step, step_for }
import ./forecast { Forecast }
import ./trip { Trip }

pub type Driver = follows_advice | chases_rates

pub fn drive(driver: Driver, take desk: Desk, forecast: Forecast) -> Trip {
  // Both of them book waits, which only a practice trip allows.
  require desk.mode() != :real

  while not desk.is_finished {
    step = match driver {
      :follows_advice => advised_step(desk, forecast)
      :chases_rates => chasing_step(desk)
    }

    desk.apply(step, desk.trip.now.hour) catch _ {
      panic("a driver chooses only steps that are allowed")
    }
  }

  desk.trip
}

fn advised_step(desk: Desk, forecast: Forecast) -> Step {
  if desk.recommended(forecast) is some(offer) { return :accept(offer.id, :now) }
  step_for(forecast.best_choice(desk.trip.now).move)
}

// Takes the allowed load with the highest rate for each km. If there's none, it waits for one more
// round of calls, and then goes home.
fn chasing_step(desk: Desk) -> Step {
  (terms, now) = (desk.trip.terms, desk.trip.now)
  allowed = desk.offers.filter(offer => terms.obstacle(now, offer.load) is none)
  if allowed.max_by(offer => offer.load.rate_per_km()) is some(offer) {
    return :accept(offer.id, :now)
  }

  has_waited = desk.trip.legs.last()?.kind() == :waiting
  if not has_waited and desk.trip.spare_hours() >= clock.hours_until_next_calls(now.hour) {
    return :wait_for_calls
  }

  if now.town == terms.home { :finish } else { :drive(terms.home, :now) }
}
