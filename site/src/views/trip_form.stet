// Starts a new trip with the same truck.
import time

import ../rules/clock { Hour, hours_a_day }
import ../rules/leg { Spot }
import ../rules/outset
import ../rules/terms { FirstDay, Terms }
import ../rules/trip { begin }
import ../state
import ../words
import ./fields { FormDialog, FormEnd, TownField, days_through, deadline_hint }

pub view TripForm(on.close) {
  var suggested = outset.suggest(state.desk, state.today())
  var town = @suggested.town
  var home = state.terms.home
  var first_day: FirstDay? = FirstDay.of(@suggested.day)
  var hour: Hour = @suggested.hour
  var last_day: time.Date? = @suggested.day.plus_days(state.terms.days - 1)
  var is_practice = state.mode != :real
  var problem = ""

  // Another tab may book more while the form is open, so this follows the trip.
  live is_warned =
    not @is_practice and @first_day is some(day) and outset.is_too_soon(state.desk, day, @hour)

  fn start() {
    first = @first_day else return
    days = days_through(first, @last_day) else {
      @problem = deadline_hint
      return
    }

    terms = Terms { truck: state.terms.truck, home: @home, first_day: first, days }
    spot = Spot { town: @town, hour: @hour }
    fresh = begin(terms, spot) else {
      @problem = words.too_far(terms, spot)
      return
    }

    if state.start_trip(fresh, @is_practice, @is_warned) { on.close() }
  }

  <FormDialog title="Start a new trip" on.submit={start()} on.close={on.close()}>
    <div class="field-grid">
      <TownField label="The truck is empty in" town={edit @town}/>
      <TownField label="Home is" town={edit @home}/>
      <label>"Free on" <input type="date" required value={edit @first_day}/></label>
      <label>
        "Free from"
        <select value={edit @hour}>
          for choice in 0..hours_a_day {
            <option value="{choice}">{words.time_of_day(choice)}</option>
          }
        </select>
      </label>
      <label>"Home by 8 pm on" <input type="date" required value={edit @last_day}/></label>
    </div>
    if @is_warned {
      <p role="alert" class="alert warning">
        "The truck is booked until {words.end_time(state.terms, state.trip.now.hour)}. "
        "If you start earlier, the advice takes it to be free before then."
      </p>
    }
    <label>
      <input type="checkbox" role="switch" checked={edit @is_practice}/>
      "Make up calls for practice"
    </label>
    <small class="muted">
      "Turn that off to weigh only the offers that you add."
      if not state.trip.legs.is_empty() { " The new trip replaces the present trip sheet." }
    </small>
    <FormEnd problem={@problem} submit="Start" on.cancel={on.close()}/>
  </FormDialog>
}
