import ../rules/axis { Axis }
import ../rules/forecast { Forecast }

// The strip of days in miniature. It has room for `days`, so that several can be lined up.
pub view Sparkline(forecast: Forecast, axis: Axis, days: Int) {
  <svg class="sparkline" viewBox="0 0 {days} 100" preserveAspectRatio="none" aria-hidden="true">
    for at, balance in forecast.balances key at {
      day = forecast.first + at
      top = axis.depth(max(balance, 0))
      <rect
        class.below={balance < 0}
        class.added={forecast.is_added(day)}
        x={day - 1}
        y={top}
        width="0.8"
        height={axis.depth(min(balance, 0)) - top}
      />
    }
  </svg>
}
