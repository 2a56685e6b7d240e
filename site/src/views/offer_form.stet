// Enters an offer that the owner has really heard, or corrects one.
import unicode

import ../rules/desk { Offer, Step }
import ../rules/load { Load, Price }
import ../rules/towns { Town }
import ../rules/truck { Tonnes }
import ../state
import ./fields { FormDialog, FormEnd, TownField, changed_hint }

pub view OfferForm(existing: Offer? = none, on.close) {
  var opened_on = existing
  var from: Town = existing?.load.from else state.trip.now.town
  var to: Town = existing?.load.to else state.plan.home
  var tonnes: Tonnes? = existing?.load.tonnes
  var price: Price? = existing?.load.price
  var goods: Text = existing?.load.goods else ""
  var problem = ""

  fn save() {
    if existing != @opened_on {
      @problem = changed_hint
      return
    }

    (some(weight), some(amount)) = (@tonnes, @price) else return
    if @from == @to {
      @problem = "Choose two different towns."
      return
    }

    name = unicode.trim(@goods)
    load = Load {
      goods: if name.is_empty() { "Goods" } else { name },
      from: @from,
      to: @to,
      tonnes: weight,
      price: amount,
    }

    step: Step = if existing is some(offer) { :correct(offer.id, load) } else { :enter(load) }
    if state.apply(step) { on.close() }
  }

  <FormDialog title="What did the broker offer?" on.submit={save()} on.close={on.close()}>
    <div class="field-grid">
      <TownField label="Pick up in" town={edit @from}/>
      <TownField label="Drop in" town={edit @to}/>
      <label>"Weight, tonnes" <input inputmode="decimal" required value={edit @tonnes}/></label>
      <label>"Price to you, ₹" <input inputmode="numeric" required value={edit @price}/></label>
    </div>
    <label>"Goods (optional)" <input maxlength="40" value={edit @goods}/></label>
    <FormEnd problem={@problem} submit="Weigh it up" on.cancel={on.close()}/>
  </FormDialog>
}
