// The open offers, in the order that they were heard.
import icons { Icon }

import ../card { stamp_for }
import ../rules/clock
import ../rules/desk { Offer }
import ../state { Selection }
import ../words
import ./moves_card { move_label }
import ./offer_form { OfferForm }

pub view Queue() {
  var is_adding = false

  <section class="queue" aria-label="Offers">
    <header>
      <h2>"Offers on the line"</h2>
      <button class="small" on.click={@is_adding = true}>
        <Icon name={icons.plus}/>"Add an offer"
      </button>
    </header>
    if @is_adding { <OfferForm on.close={@is_adding = false}/> }
    if state.mode != :real {
      <small>
        "This trip has made-up calls, and any offer that you add competes with them. "
        "For real offers, turn them off under New trip."
      </small>
    }
    <ol>
      for offer in state.desk.offers { <li><Ticket offer={offer}/></li> }
    </ol>
    if state.desk.offers.is_empty() { <Silence/> } else { <NoLoadTicket/> }
  </section>
}

view Ticket(offer: Offer) {
  live advice = state.desk.advice_on(offer, state.forecast, state.real_hour)
  live stamp = stamp_for(@advice)

  <button
    class="plain ticket {@stamp.tone}"
    aria-pressed={state.selected?.id == offer.id}
    on.click={show(:offer(offer.id))}
  >
    <strong class="lane">{words.lane(offer.load)}</strong>
    <strong class="price">{words.rupees(offer.load.price)}</strong>
    <small class="goods">"{offer.load.goods}, {words.tonnes(offer.load.tonnes)}"</small>
    <small class="rate">"{words.rupees(offer.load.rate_per_km())} a km"</small>
    for time in words.loading_times(state.terms, offer.load) { <small class="time">{time}</small> }
    <span class="verdict">
      <span class="stamp">{@stamp.label}</span>
      if @advice is :valued(worth) {
        <span class="edge">"{words.signed(worth.best.edge)} against passing"</span>
      }
    </span>
  </button>
}

view NoLoadTicket() {
  <button
    class="plain ticket no-load tone-hope"
    aria-pressed={state.selected is none}
    on.click={show(:no_load)}
  >
    <strong>"Pass on them all"</strong>
    <small>{move_label(state.terms, state.now, state.best_choice.move)}</small>
  </button>
}

view Silence() {
  <p class="silence">
    <Icon name={icons.phone_off}/>
    if state.mode == :real {
      "When a broker rings, add his offer here."
    } else if clock.is_calling_time(state.trip.now.hour) {
      "Nothing is on offer in {state.trip.now.town.label} this round."
    } else {
      "Brokers ring at 8 am and 2 pm."
    }
  </p>
}

// On a phone the advice is below the queue, and may be out of sight.
fn show(selection: Selection) {
  state.select(selection)
  Window.scroll_into_view("decision")
}
