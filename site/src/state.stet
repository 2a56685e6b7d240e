// What the page knows, and the only ways to change it.
import locale
import time
import extra/undo
import widgets/toasts

import ./rules/desk { Desk, Step }
import ./rules/forecast { Forecast }
import ./rules/leg { Spot }
import ./rules/plan { Plan }
import ./rules/trip { begin }
import ./rules/truck { Truck }

// The sample's first call is the kind of trap that the page is for: a high rate to Patna.
const sample_seed = 904

pub var desk = sample_desk()
var selected_id: Int? = none
var history = undo.History<Desk>.new()

pub live can_undo = @history.can_undo()
pub live trip = @desk.trip
pub live plan = @trip.plan
pub live forecast = Forecast(@plan)
pub live best_choice = @forecast.best_choice(@trip.now)
pub live recommended = @desk.recommended(@forecast)

pub live selected =
  @desk.offers.first_where(offer => offer.id == @selected_id) else @desk.offers.first()

pub fn today() -> time.Date { locale.local_date(Clock.now()) else time.date(Clock.now()) }

fn sample_desk() -> Desk {
  sample = Plan { truck: Truck {}, home: :nagpur, first_day: today(), days: 10 }
  Desk(begin(sample, Spot { town: :nagpur, hour: 0 }) else panic("it starts at home"), sample_seed)
}

pub fn select(id: Int) { @selected_id = id }

pub fn apply(step: Step) {
  var next = @desk
  next.apply(step) catch _ {
    toasts.show("The trip has moved on, so that can't be done now.", kind: :warning)
    return
  }

  @history.record(@desk)
  @desk = next
}

pub fn undo_step() { @history.undo(edit @desk) }
