// Enters an offer that the owner has really heard, or corrects one.
import unicode

import ../rules/clock { Hour, hours_a_day }
import ../rules/desk { Offer, Step }
import ../rules/load { Load, LoadingHour, Price, are_in_order }
import ../rules/terms { Terms, max_days }
import ../rules/towns { Town }
import ../rules/truck { Tonnes }
import ../state
import ../words
import ./fields { FormDialog, FormEnd, TownField, changed_hint }

// A loading time as it's being entered. Both parts count from zero.
data TimeDraft { day: Int?, hour: Int? }

fn draft_of(time: LoadingHour?) -> TimeDraft {
  TimeDraft { day: time?.floor_div(hours_a_day), hour: time?.floor_mod(hours_a_day) }
}

fn TimeDraft.is_half(self) -> Bool { (@day is none) != (@hour is none) }
fn TimeDraft.time(self) -> LoadingHour? { (try @day) * hours_a_day + (try @hour) }

// Why these times can't be saved, if there's a reason.
fn times_problem(ready: TimeDraft, held: TimeDraft, terms: Terms, clock: Hour) -> Text? {
  if ready.is_half() {
    return "Give “Ready from” both a day and an hour, or neither."
  }

  if held.is_half() {
    return "Give “Held until” both a day and an hour, or neither."
  }

  if not are_in_order(ready.time(), held.time()) {
    return "“Held until” can't be before “Ready from”."
  }

  if (try held.time()) >= clock { return none }
  "“Held until” can't be before the trip's clock, which says {words.start_time_or_deadline(terms, clock)}."
}

pub view OfferForm(existing: Offer? = none, on.close) {
  var offer_at_opening = existing

  // The days in the form count from these terms' first day, even if another tab starts a new trip.
  var terms_at_opening = state.terms
  var from: Town = existing?.load.from else state.trip.now.town
  var to: Town = existing?.load.to else state.terms.home
  var tonnes: Tonnes? = existing?.load.tonnes
  var price: Price? = existing?.load.price
  var goods: Text = existing?.load.goods else ""
  var ready = draft_of(existing?.load.ready_from)
  var held = draft_of(existing?.load.held_until)
  var problem = ""

  fn save() {
    if existing != @offer_at_opening {
      @problem = changed_hint
      return
    }

    if state.terms.first_day != @terms_at_opening.first_day {
      @problem = "The trip was changed in another tab. Cancel, and open it again."
      return
    }

    (some(weight), some(amount)) = (@tonnes, @price) else return
    if @from == @to {
      @problem = "Choose two different towns."
      return
    }

    if times_problem(@ready, @held, state.terms, state.trip.now.hour) is some(reason) {
      @problem = reason
      return
    }

    name = unicode.trim(@goods)
    load = Load {
      goods: if name.is_empty() { "Goods" } else { name },
      from: @from,
      to: @to,
      tonnes: weight,
      price: amount,
      ready_from: @ready.time(),
      held_until: @held.time(),
    }

    step: Step = if existing is some(offer) { :correct(offer.id, load) } else { :enter(load) }
    if state.apply(step) { on.close() }
  }

  <FormDialog title="What did the broker offer?" on.submit={save()} on.close={on.close()}>
    <div class="field-grid">
      <TownField label="Pick up in" town={edit @from}/>
      <TownField label="Drop in" town={edit @to}/>
      <label>"Weight, tonnes" <input inputmode="decimal" required value={edit @tonnes}/></label>
      <label>"Price to you, ₹" <input inputmode="numeric" required value={edit @price}/></label>
    </div>
    <label>"Goods (optional)" <input maxlength="40" value={edit @goods}/></label>
    <div class="field-grid">
      <TimeField label="Ready from" terms={@terms_at_opening} draft={edit @ready}/>
      <TimeField label="Held until" terms={@terms_at_opening} draft={edit @held}/>
    </div>
    <small class="muted">
      "These are optional: the earliest and the latest that loading can begin. "
      "A held offer stays in the queue as you move, and can be lined up after another load. "
      "Without “Held until”, an offer leaves the queue at your next load, run or wait."
    </small>
    <FormEnd problem={@problem} submit="Weigh it up" on.cancel={on.close()}/>
  </FormDialog>
}

// An offer that came from an earlier trip may have a day that isn't one of this trip's.
fn days_to_list(given: Int?) -> List<Int> {
  var days = List.filled_by(max_days, day => day)
  if given is some(day) and not days.has(day) { days.push(day) }
  days.sorted()
}

view TimeField(label: Str, terms: Terms, edit draft: TimeDraft) {
  var days = days_to_list(@draft.day)

  <label>
    "{label}, day"
    <select value={edit @draft.day}>
      <option value="">"Not given"</option>
      for day in @days {
        <option value="{day}">{words.date(terms, day)}</option>
      }
    </select>
  </label>
  <label>
    "{label}, hour"
    <select value={edit @draft.hour}>
      <option value="">"Not given"</option>
      for hour in 0..hours_a_day { <option value="{hour}">{words.time_of_day(hour)}</option> }
    </select>
  </label>
}
