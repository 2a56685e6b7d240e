// A waterfall chart that weighs a load, and what follows it, against passing.
import ../words

// Only what taking the offer would book at once isn't hoped for.
pub data Amount { label: Text, rupees: Int, is_hoped: Bool = true }

data Bar { label: Text, from: Int, to: Int, is_hoped: Bool }

// Each bar starts where the one before it ended.
fn stacked(amounts: [Amount]) -> List<Bar> {
  var bars = List<Bar>()
  for amount in amounts {
    from = bars.last()?.to else 0
    bars.push(Bar {
      label: amount.label,
      from,
      to: from + amount.rupees,
      is_hoped: amount.is_hoped,
    })
  }

  bars
}

pub view Balance(amounts: [Amount], passing: Int) {
  live bars = stacked(amounts) + stacked([Amount { label: "Or pass on them all", rupees: passing }])
  live low = min(0, @bars.map(bar => bar.to).min() else 0)
  live high = max(1, @bars.map(bar => bar.to).max() else 0)

  <ul id="balance" aria-label="This load against passing">
    for i, bar in @bars key i {
      <li class.hope={bar.is_hoped}>
        <span>
          {bar.label} if bar.is_hoped { <span class="sr-only">", hoped for"</span> }
        </span>
        <div class="track">
          <div class="zero" style.left="{-@low * 100 / (@high - @low)}%"></div>
          <div
            class="bar"
            class.falls={bar.to < bar.from}
            style.left="{(min(bar.from, bar.to) - @low) * 100 / (@high - @low)}%"
            style.width="{(bar.to - bar.from).abs() * 100 / (@high - @low)}%"
          ></div>
        </div>
        <strong>{words.signed(bar.to - bar.from)}</strong>
      </li>
    }
  </ul>
}
