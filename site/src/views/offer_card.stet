// The selected offer: the advice on it, the reasons, and the buttons to answer it.
import icons { Icon }

import ../card { Hauls, stamp_for }
import ../rules/advice { Worth }
import ../rules/desk { Offer }
import ../rules/leg { Haul }
import ../rules/lineup { Lineup, Pair }
import ../rules/load { Load, Price }
import ../rules/terms { Obstacle }
import ../state
import ../words
import ./balance { Amount, Balance }
import ./late_record { LateLoad }
import ./offer_form { OfferForm }
import ./pair_lineup { PairLineup }
import ./reckoning { HopedFor, Ledger }
import ./step_button { StepButton }

pub view OfferCard(offer: Offer) {
  live advice = state.desk.advice_on(offer, state.forecast, state.real_hour)
  live stamp = stamp_for(@advice)
  live hauls = card.hauls(offer.load, @advice, state.terms.truck, state.now)
  live can_stay = card.can_stay(offer.load, @stamp, state.mode)
  live highlight = card.highlight(@stamp, @can_stay)

  <article id="decision" class="panel decision {@stamp.tone}" aria-label="Selected offer">
    <header id="verdict" aria-live="polite">
      <small>
        "{words.lane(offer.load)} · {words.km(offer.load.km())} · {words.rupees(offer.load.price)}"
        if offer.broker != :real { " · a practice call" }
      </small>
      for time in words.loading_times(state.terms, offer.load) {
        <small class="time">{time}</small>
      }
      match @advice {
        :ruled_out(obstacle) => <RuledOut
          obstacle={obstacle}
          load={offer.load}
          haul={@hauls.alone}
        />
        :valued(worth) => <Verdict worth={worth} profit={@hauls.profit()} can_stay={@can_stay}/>
      }
      if @can_stay and offer.load.held_until is some(last) {
        <p class="stay">
          "You can leave it in the queue until {words.start_time(state.terms, last)}. “Pass” removes it."
        </p>
      }
    </header>
    if @advice is :valued(worth) {
      <Reasons worth={worth} hauls={@hauls}>
        <Counteroffer offer={offer} worth={worth} is_highlighted={@highlight == :counter}/>
      </Reasons>
    }
    <footer>
      if @advice is :valued(_) {
        <StepButton step={:accept(offer.id, :now)} class.primary={@highlight == :accept}>
          "Take this load"
        </StepButton>
      }
      <StepButton step={:pass(offer.id)} class.primary={@highlight == :pass}>"Pass"</StepButton>
      if offer.broker == :real { <EditButton key={offer.id} offer={offer}/> }
    </footer>
    if state.is_behind { <LateLoad offer={offer}/> }
  </article>
}

view RuledOut(obstacle: Obstacle, load: Load, haul: Haul) {
  truck = state.terms.truck
  short_by = words.span(state.terms.hours_short(state.now, load))

  match obstacle {
    :too_heavy => {
      <h2>"Too heavy for your truck"</h2>
      <p>
        "It weighs {words.tonnes(load.tonnes)}, and you can carry {words.tonnes(truck.capacity)}. No price changes that."
      </p>
    }
    :cannot_reach => {
      <h2>"You can't reach it in time"</h2>
      <p>
        "Even starting now, you'd be too late to load in {load.from.label} by "
        "{short_by}. No price changes that."
      </p>
    }
    :too_late => {
      <h2>"You'd be home late"</h2>
      <p>
        "At {words.km(truck.pace)} a day, you'd miss your deadline by {short_by}, "
        if haul.stay is some(stay) { "counting {words.span(stay.hours())} until it's ready, " }
        "even with no other load or wait. No price changes that."
      </p>
    }
  }
}

// `profit` is what the loads of its best lineup would book.
view Verdict(worth: Worth, profit: Int, can_stay: Bool) {
  <h2>
    match worth.verdict {
      :accept => "Take it"
      :next => "Keep it for next"
      :counter => "Counter at {words.rupees(worth.counteroffer)}"
      :pass if can_stay => "Not worth taking now"
      :pass => "Let this one go"
    }
  </h2>
  <p>{reason(worth, profit)}</p>
}

fn reason(worth: Worth, profit: Int) -> Text {
  is_profitable = profit >= 0
  is_better = worth.best.edge >= 0
  itself = if worth.best.pair is some(pair) {
    "{the_two(pair, worth.verdict == :next)} would {if is_profitable { "clear" } else { "lose" }}"
  } else {
    "It {if is_profitable { "clears" } else { "loses" }}"
  }

  link = if is_profitable == is_better { "and" } else { "but" }
  outcome = "{words.rupees(worth.best.edge.abs())} {if is_better { "better" } else { "worse" }} off"
  rival = if is_better and worth.verdict is :counter | :pass {
    " Another offer does better still."
  } else {
    ""
  }

  "{itself} {words.rupees(profit.abs())}, {link} on average you'd get home {outcome} than by passing on every offer.{rival}"
}

fn the_two(pair: Pair, is_next: Bool) -> Text {
  if pair.leads { return "With {words.lane(pair.second)} after it, the two" }
  if not is_next { return "With {words.lane(pair.first)} before it, the two" }
  "Take {words.lane(pair.first)} first ({words.cargo_and_price(pair.first)}). The two"
}

// `children` go between the chart and the workings.
view Reasons(worth: Worth, hauls: Hauls, children: view()) {
  <Balance amounts={amounts(worth.best, hauls)} passing={state.best_choice.outlook.rupees()}/>
  children()
  if worth.best.pair is some(pair) and hauls.pair is some((first, second)) {
    <PairLineup pair={pair} first={first} second={second} edge_alone={worth.edge_alone}/>
  }
  <div class="sides">
    <Ledger haul={hauls.alone} is_out_of_turn={not worth.best.begins_with_it()}/>
    <HopedFor haul={hauls.last()} after={worth.best.after}/>
  </div>
}

// What each load of the offer's best lineup would book, and what's hoped for after the last.
fn amounts(best: Lineup, hauls: Hauls) -> List<Amount> {
  this = Amount { label: "This load", rupees: hauls.alone.profit(), is_hoped: false }
  last_drop = hauls.last().carry.end.town
  onward = Amount { label: "Then from {last_drop.label}", rupees: best.after.rupees() }
  (first, second) = hauls.pair else return [this, onward]
  if best.begins_with_it() {
    return [this, Amount { label: "The second load", rupees: second.profit() }, onward]
  }

  [
    Amount { label: "The first load", rupees: first.profit() },
    Amount { label: "This load, second", rupees: second.profit() },
    onward,
  ]
}

view Counteroffer(offer: Offer, worth: Worth, is_highlighted: Bool) {
  <section class="counteroffer" aria-label="Counteroffer">
    if not offer.is_settled() {
      <div>
        <h3>"Counteroffer"</h3>
        <p class="figure">{words.rupees(worth.counteroffer)}</p>
      </div>
    }
    <p class="floor">
      if worth.break_even > 0 {
        "Below {words.rupees(worth.break_even)}, you have a better choice."
      } else {
        "It's your best choice at any price."
      }
    </p>
    match offer.broker {
      :real => <AgreedButton offer={offer} worth={worth} is_highlighted={is_highlighted}/>
      :made_up(_) => <StepButton
        step={:haggle(offer.id, worth.counteroffer)}
        class.primary={is_highlighted}
      >
        <Icon name={icons.phone}/>"Ask for it"
      </StepButton>
      :agreed => <p role="status" class="badge success">
        "Agreed at {words.rupees(offer.load.price)}"
      </p>
      :firm => <p role="status" class="badge warning">
        "Last price: {words.rupees(offer.load.price)}"
      </p>
    }
  </section>
}

// The owner does the haggling on the phone, and says here how it went.
view AgreedButton(offer: Offer, worth: Worth, is_highlighted: Bool) {
  if Price.of(worth.counteroffer) is some(price) {
    <StepButton
      step={:correct(offer.id, Load { ..offer.load, price })}
      class.primary={is_highlighted}
    >
      "He agreed"
    </StepButton>
  }
}

view EditButton(offer: Offer) {
  var is_editing = false

  <button on.click={@is_editing = true}>"Edit offer"</button>
  if @is_editing {
    <OfferForm existing={offer} on.close={@is_editing = false}/>
  }
}
