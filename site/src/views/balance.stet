// A waterfall chart that weighs a load, and what follows it, against passing.
import ../words

data Bar { label: Text, from: Int, to: Int, is_hoped: Bool }

pub view Balance(town: Str, booked: Int, after: Int, passing: Int) {
  live bars = [
    Bar { label: "This load", from: 0, to: booked, is_hoped: false },
    Bar { label: "Then from {town}", from: booked, to: booked + after, is_hoped: true },
    Bar { label: "Or pass on them all", from: 0, to: passing, is_hoped: true },
  ]
  live low = min(0, @bars.map(bar => bar.to).min() else 0)
  live high = max(1, @bars.map(bar => bar.to).max() else 0)

  <ul id="balance" aria-label="This load against passing">
    for i, bar in @bars key i {
      <li class.hope={bar.is_hoped}>
        <span>
          {bar.label} if bar.is_hoped { <span class="sr-only">", hoped for"</span> }
        </span>
        <div class="track">
          <div class="zero" style.left="{-@low * 100 / (@high - @low)}%"></div>
          <div
            class="bar"
            class.falls={bar.to < bar.from}
            style.left="{(min(bar.from, bar.to) - @low) * 100 / (@high - @low)}%"
            style.width="{(bar.to - bar.from).abs() * 100 / (@high - @low)}%"
          ></div>
        </div>
        <strong>{words.signed(bar.to - bar.from)}</strong>
      </li>
    }
  </ul>
}
