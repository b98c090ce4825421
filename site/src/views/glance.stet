import ../rules/axis { Axis }
import ../state
import ./amounts { Dollars }
import ./sparkline { Sparkline }
import ./words

// A narrow screen can't show the strip beside the sliders, so this follows them down the page.
pub view Glance() {
  if state.forecast.is_blank { return }

  low = state.forecast.tightest()

  <button class="plain glance" on.click={Window.scroll_to("outlook")}>
    <span>
      <small>"Tightest day, {words.date(state.forecast, low.day)} "</small>
      <b class.short={low.balance < 0}><Dollars cents={low.balance}/></b>
    </span>
    <Sparkline
      forecast={state.forecast}
      axis={Axis.around(state.forecast.balances)}
      days={state.forecast.last}
    />
  </button>
}
