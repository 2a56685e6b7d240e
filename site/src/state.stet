// What the page knows, and the only ways to change it.
import storage
import tab
import time
import extra/undo
import widgets/toasts

import ./rules/clock
import ./rules/desk { Desk, Handover, Mode, Step }
import ./rules/forecast { Forecast }
import ./rules/leg { Spot }
import ./rules/outset { is_booked_past }
import ./rules/terms { Terms }
import ./rules/trip { Trip, begin }
import ./rules/truck { Truck }
import ./words

// The sample's first call is the kind of trap that the page is for: a high rate to Patna.
const sample_seed = 904

pub type Selection = first | offer(id: Int) | no_load

type Unseen {}

var local_time = read_local_time()
var sample = sample_desk()
var selection = Selection.first
var history = undo.History<Desk>.new()

// Undo mustn't erase what was done in another tab.
live saved = storage.slot("desk", @sample, on.outside_change: @history.clear())

pub live desk = @saved.value
pub live is_sample = @saved.found is none
pub live mode = @desk.mode()
pub live is_unreadable = @saved.is_unreadable
pub live can_undo = @history.can_undo()
pub live trip = @desk.trip
pub live terms = @trip.terms
pub live forecast = Forecast(@terms)

// The real clock, counted as the trip counts its hours.
pub live real_hour = clock.first_hour_from(
  time.days_between(@terms.first_day, time.date(@local_time)),
  time.time_of_day(@local_time).ms_since_midnight() / 60_000,
)

// All advice is worked out from here, and whatever the truck sets out on starts here.
pub live now = @desk.now(@real_hour)
pub live is_behind = @now != @trip.now
pub live is_late = @terms.is_late(@now)
pub live spare_hours = @terms.spare_hours(@now)
pub live best_choice = @forecast.best_choice(@now)

// This is none when the owner is looking at what he can do without a load, or the trip is over.
pub live selected = match @selection {
  _ if @desk.is_finished => none
  :first => @desk.offers.first()
  :offer(id) => @desk.offers.first_where(offer => offer.id == id) else @desk.offers.first()
  :no_load => none
}

// A phone freezes a page that's out of sight, which then misses the time and other tabs' saves.
task keep_up {
  run while tab.visible

  @saved.read_again()
  loop {
    @local_time = read_local_time()
    await sleep(30s)
  }
}

// The moment whose date and time in UTC are the owner's own now.
fn read_local_time() -> Moment {
  Clock.now() + Duration.from_ms(Window.utc_offset_minutes() * 60_000)
}

pub fn today() -> time.Date { time.date(read_local_time()) }

fn sample_desk() -> Desk {
  sample_terms = Terms { truck: Truck {}, home: :nagpur, first_day: today(), days: 10 }
  fresh = begin(sample_terms, Spot { town: :nagpur, hour: 0 }) else panic("it starts at home")
  Desk(fresh, :practice(sample_seed))
}

pub fn select(chosen: Selection) { @selection = chosen }

// Returns false, having told the owner, if the step can't be taken.
pub fn apply(step: Step) -> ignorable Bool {
  if step.starts_now() and has_hour_turned() {
    toasts.show("The time has moved on, so check the advice and press again.", kind: :warning)
    return false
  }

  var next = copy @desk
  next.apply(step, @real_hour) catch _ {
    say_moved_on()
    return false
  }

  if not replace_desk(next) { return false }
  if step is :enter(_) and @desk.offers.last() is some(added) { @selection = :offer(added.id) }
  true
}

// The clock may have been read half a minute ago, or before the device went to sleep.
fn has_hour_turned() -> Bool {
  shown = copy @now
  @local_time = read_local_time()
  @now != shown
}

pub fn start_trip(fresh: Trip, is_practice: Bool, was_warned: Bool) -> Bool {
  // A new trip is weighed against the owner's own truck.
  proved require fresh.terms.truck == @terms.truck

  // It starts with nothing booked.
  proved require fresh.legs.is_empty()

  // A real one doesn't start while the truck is still booked, unless he was told that it is.
  proved require is_practice
    or was_warned
    or not is_booked_past(@desk, fresh.terms.first_day, fresh.now.hour)

  next_mode: Mode = if is_practice { :practice(u32(Random.below(1 << 32))) } else { :real }
  Handover { next, brought, left_behind } = @desk.hand_over(fresh, next_mode)
  if not replace_desk(next) { return false }
  @selection = :first
  if brought + left_behind > 0 {
    toasts.show(words.handover(brought, left_behind), duration: 10s)
  }

  true
}

fn replace_desk(next: Desk) -> Bool {
  before = copy @desk
  if not save(next) { return false }
  if next.trip.now != before.trip.now { @selection = :first }
  @history.record(before)
  true
}

pub fn undo_step() {
  var earlier = copy @desk
  if @history.undo(edit earlier) { _ = save(earlier) }
}

// A tab that has been frozen may have missed another's saves, so this only replaces the trip that's
// shown. Otherwise it shows the newer one, and returns false.
fn save(next: Desk) -> Bool {
  shown = copy @desk
  @saved.change(it => {
    if it != shown { fail Unseen {} }
    it = copy next
  }) catch _ {
    @saved.read_again()
    say_moved_on()
    return false
  }

  true
}

fn say_moved_on() {
  toasts.show("The trip has moved on, so that can't be done now.", kind: :warning)
}
