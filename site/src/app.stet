import icons { Icon }
import widgets/tabs
import widgets/toasts

import ./state
import ./views/homecoming { Homecoming }
import ./views/map { RoadMap }
import ./views/moves_card { MovesCard }
import ./views/offer_card { OfferCard }
import ./views/queue { Queue }
import ./views/rate_book { RateBook }
import ./views/summary { Summary }
import ./views/town_values { TownValues }
import ./views/trip_form { TripForm }
import ./views/trip_sheet { TripSheet }
import ./views/truck_form { TruckForm }
import ./words

table Screen | label: Str {
  offers     | "Offers"
  sheet      | "Trip sheet"
  values     | "Town values"
  rates      | "Rates"
}

view Page() {
  var screen = Screen.offers

  <div>
    <Masthead/>
    <main>
      <Welcome/>
      <ClockWarning/>
      <Summary/>
      <tabs.Tabs
        id="screens"
        aria-label="Screens"
        items={Screen.all}
        selected={@screen}
        on.select={@screen = value}
      >
        view label(choice) { {choice.label} }
      </tabs.Tabs>
      <tabs.Panel id="screens">
        match @screen {
          :offers => <Board/>
          :sheet => <TripSheet/>
          :values => <TownValues/>
          :rates => <RateBook/>
        }
      </tabs.Panel>
    </main>
    <footer>
      <p class="slogan" aria-hidden="true">"Horn " <span>"OK"</span> " Please"</p>
      <p>
        "The roads, tolls and typical offers are made up, so treat what's hoped for as a guide."
      </p>
    </footer>
    <toasts.ToastList/>
  </div>
}

view Board() {
  <div class="board" tabindex="-1">
    if state.desk.is_finished {
      <Homecoming/>
    } else {
      <Queue/>
      if state.selected is some(offer) { <OfferCard offer={offer}/> } else { <MovesCard/> }
    }
    <RoadMap/>
  </div>
}

view Masthead() {
  var is_editing_truck = false
  var is_starting_trip = false

  <header class="masthead">
    <div>
      <hgroup>
        <h1><Icon name={icons.truck}/>"Take This Load"</h1>
        <p>"A load is only as good as the town where it leaves you."</p>
      </hgroup>
      <div class="row">
        <button disabled={not state.can_undo} on.click={state.undo_step()}>
          <Icon name={icons.undo_2}/>"Undo"
        </button>
        <button on.click={@is_editing_truck = true}>
          <Icon name={icons.fuel}/>"Costs and deadline"
        </button>
        <button on.click={@is_starting_trip = true}><Icon name={icons.route}/>"New trip"</button>
      </div>
    </div>
  </header>
  if @is_editing_truck { <TruckForm on.close={@is_editing_truck = false}/> }
  if @is_starting_trip { <TripForm on.close={@is_starting_trip = false}/> }
}

view Welcome() {
  if state.is_unreadable {
    <p class="alert warning" role="alert">
      "The trip that was saved here couldn't be read, so this is the sample."
    </p>
  } else if state.is_sample {
    <p class="welcome">
      <strong>"This is a sample trip. "</strong>
      "Take or pass each offer and get home with the most money, or enter your own costs above."
    </p>
  }
}

view ClockWarning() {
  (recorded, now) = (state.trip.now, state.now)
  pay = state.trip.unrecorded_pay(now)

  if state.is_behind {
    <p id="behind" class="alert warning">
      <span>
        if state.is_late {
          <strong>"Leave for home now. {words.too_far(state.terms, now)} "</strong>
        }
        "The trip's clock is {words.span(now.hour - recorded.hour)} behind the real one, so the truck "
        "is taken to have stood in {now.town.label} since {words.start_time_or_deadline(state.terms, recorded.hour)}. "
        "The crew's pay for that is {words.rupees(pay)}, which is neither booked nor hoped for. "
        if now.town == state.terms.home { "Ending the trip doesn't book it. " }
        if state.spare_hours >= 0 { "It's booked when you next take a load or drive." }
      </span>
    </p>
  }
}
