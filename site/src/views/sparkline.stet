import ../rules/axis { Axis }
import ../rules/forecast { Forecast }

// The strip of days in miniature.
pub view Sparkline(forecast: Forecast, axis: Axis) {
  <svg
    class="sparkline"
    viewBox="0 0 {forecast.balances.size} 100"
    preserveAspectRatio="none"
    aria-hidden="true"
  >
    for at, balance in forecast.balances key at {
      top = axis.depth(max(balance, 0))
      <rect
        class.below={balance < 0}
        x={at}
        y={top}
        width="0.8"
        height={axis.depth(min(balance, 0)) - top}
      />
    }
  </svg>
}
