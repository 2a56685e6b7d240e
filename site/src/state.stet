// What the page knows, and the only ways to change it.
import locale
import time

import ./rules/desk { Desk }
import ./rules/forecast { Forecast }
import ./rules/leg { Spot }
import ./rules/plan { Plan }
import ./rules/trip { begin }
import ./rules/truck { Truck }

// The sample's first call is the kind of trap that the page is for: a high rate to Patna.
const sample_seed = 904

pub var desk = sample_desk()
var selected_id: Int? = none

pub live trip = @desk.trip
pub live plan = @trip.plan
pub live forecast = Forecast(@plan)
pub live best_choice = @forecast.best_choice(@trip.now)
pub live recommended = @desk.recommended(@forecast)

pub live selected =
  @desk.offers.first_where(offer => offer.id == @selected_id) else @desk.offers.first()

pub fn today() -> time.Date { locale.local_date(Clock.now()) else time.date(Clock.now()) }

fn sample_desk() -> Desk {
  sample = Plan { truck: Truck {}, home: :nagpur, first_day: today(), days: 10 }
  Desk(begin(sample, Spot { town: :nagpur, hour: 0 }) else panic("it starts at home"), sample_seed)
}

pub fn select(id: Int) { @selected_id = id }
