// The owner's costs and deadline, which can change in the middle of a trip.
import time

import ../rules/terms { Terms }
import ../rules/truck {
  DayRate, DieselPrice, HandlingHours, KmADay, KmALitre, Tonnes, Truck, WearRate,
}
import ../state
import ../words
import ./fields { FormDialog, FormEnd, changed_hint, days_through, deadline_hint }

pub view TruckForm(on.close) {
  var terms_at_opening = state.terms
  var last_day: time.Date? = state.terms.date(state.terms.days - 1)
  var capacity: Tonnes? = state.terms.truck.capacity
  var pace: KmADay? = state.terms.truck.pace
  var handling_hours: HandlingHours? = state.terms.truck.handling_hours
  var diesel_price: DieselPrice? = state.terms.truck.diesel_price
  var loaded_mileage: KmALitre? = state.terms.truck.loaded_mileage
  var empty_mileage: KmALitre? = state.terms.truck.empty_mileage
  var wear_per_km: WearRate? = state.terms.truck.wear_per_km
  var crew_per_day: DayRate? = state.terms.truck.crew_per_day
  var problem = ""

  fn entered_truck() -> Truck? {
    Truck {
      capacity: try @capacity,
      pace: try @pace,
      handling_hours: try @handling_hours,
      diesel_price: try @diesel_price,
      loaded_mileage: try @loaded_mileage,
      empty_mileage: try @empty_mileage,
      wear_per_km: try @wear_per_km,
      crew_per_day: try @crew_per_day,
    }
  }

  fn save() {
    if state.terms != @terms_at_opening {
      @problem = changed_hint
      return
    }

    truck = entered_truck() else return
    days = days_through(state.terms.first_day, @last_day) else {
      @problem = deadline_hint
      return
    }

    revised = Terms { ..state.terms, truck, days }
    if not revised.can_get_home(state.trip.now) {
      // A truck that's at home is late only by when it got there.
      from = if revised.is_late(state.now) { state.now } else { state.trip.now }
      @problem = words.too_far(revised, from)
      return
    }

    if state.apply(:revise(truck, days)) { on.close() }
  }

  <FormDialog title="Your costs and deadline" on.submit={save()} on.close={on.close()}>
    <div class="field-grid">
      <label>"Home by 8 pm on" <input type="date" required value={edit @last_day}/></label>
      <label>"Pace, km a day" <input inputmode="numeric" required value={edit @pace}/></label>
      <label>
        "Capacity, tonnes" <input inputmode="decimal" required value={edit @capacity}/>
      </label>
      <label>
        "Hours to load and unload"
        <input inputmode="numeric" required value={edit @handling_hours}/>
      </label>
      <label>
        "Km a litre, loaded" <input inputmode="decimal" required value={edit @loaded_mileage}/>
      </label>
      <label>
        "Km a litre, empty" <input inputmode="decimal" required value={edit @empty_mileage}/>
      </label>
      <label>
        "Diesel, ₹ a litre" <input inputmode="decimal" required value={edit @diesel_price}/>
      </label>
      <label>
        "Tyres and wear, ₹ a km" <input inputmode="decimal" required value={edit @wear_per_km}/>
      </label>
      <label>
        "Crew and food, ₹ a day" <input inputmode="numeric" required value={edit @crew_per_day}/>
      </label>
    </div>
    <small class="muted">
      "A working day runs from 8 am to 8 pm. New costs don't change what's already booked."
    </small>
    <FormEnd problem={@problem} submit="Save" on.cancel={on.close()}/>
  </FormDialog>
}
