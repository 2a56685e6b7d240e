import ./forecast { Outlook }
import ./load { Price }
import ./samples { at_home, in_hyderabad, rice, terms_of }
import ./towns { Town }

fn worth_of(advice: Advice) -> Worth {
  :valued(worth) = advice else panic("it was ruled out")
  worth
}

// With two days to get home from Hyderabad, no later call can be taken. So the choice is between an
// empty run for ₹15,850 and a load to Nagpur, which costs ₹19,050 to haul.
fn homeward(price: Price, rivals: [Load] = []) -> Worth {
  worth_of(advise(Forecast(terms_of(2)), in_hyderabad, rice(:hyderabad, :nagpur, price), rivals))
}

test "a load that loses money is worth taking if running home empty loses more" {
  expect homeward(10_000) == Worth {
    verdict: :accept,
    best: Lineup { after: Outlook {}, edge: 6800 },
    edge_alone: 6800,
    break_even: 3200,
    counteroffer: 10_500,
  }
}

test "the verdict turns at the break-even price, and again where haggling won't reach it" {
  expect [3200, 3199, 2783, 2782].map(price => homeward(price).verdict)
    == [:accept, :counter, :counter, :pass]
  expect homeward(2000).counteroffer == 3500
}

test "a better offer raises the bar, unless it's ruled out" {
  expect homeward(10_000, rivals: [rice(:hyderabad, :nagpur, 20_000)]).break_even == 20_000
  expect homeward(10_000, rivals: [rice(:hyderabad, :nagpur, 10_000)]).verdict == :accept
  forbidden = [rice(:hyderabad, :nagpur, 90_000, tonnes: 17.0), rice(:hyderabad, :kochi, 900_000)]
  expect homeward(10_000, rivals: forbidden) == homeward(10_000)
}

test "a high rate to a town with no freight is worse than a low one to a busy town" {
  forecast = Forecast(terms_of(10))
  patna = rice(:nagpur, :patna, 55 * 980)
  mumbai = rice(:nagpur, :mumbai, 48 * 800)
  expect worth_of(advise(forecast, at_home, patna, [])).best.edge
    < worth_of(advise(forecast, at_home, mumbai, [])).best.edge
}

test "a load is recommended at its counteroffer" (from: Town, to: Town, price: u16) {
  if from == to { return }
  forecast = Forecast(terms_of(12))
  load = rice(from, to, Int(price) + 1)
  rivals = [rice(:nagpur, :mumbai, 45_000)]
  :valued(worth) = advise(forecast, at_home, load, rivals) else return
  raised = Load { ..load, price: worth.counteroffer }
  expect worth_of(advise(forecast, at_home, raised, rivals)).verdict == :accept
}

test "a counteroffer is the break-even price or 5% more than the offer, rounded up to ₹500" {
  expect [20_000, 20_001, 3000].map(price => homeward(price).counteroffer) == [21_000, 21_500, 3500]
  rivals = [rice(:hyderabad, :nagpur, 23_000)]
  expect homeward(20_000, rivals: rivals).counteroffer == 23_000

  // That's just 15% more, which is still worth asking for.
  expect [20_000, 19_999].map(price => homeward(price, rivals: rivals).verdict) == [:counter, :pass]
}
