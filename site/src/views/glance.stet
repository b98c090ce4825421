import ../rules/axis { Axis }
import ../state
import ./amounts { Dollars }
import ./sparkline { Sparkline }
import ./words

// A narrow screen can't show the strip beside the sliders, so this follows them down the page.
pub view Glance() {
  forecast = state.forecast else return

  if forecast.is_blank { return }

  low = forecast.tightest()

  <button class="plain glance" on.click={Window.scroll_to("outlook")}>
    <span>
      <small>"Tightest day, {words.date(forecast, low.day)} "</small>
      <b class.short={low.balance < 0}><Dollars cents={low.balance}/></b>
    </span>
    <Sparkline forecast={forecast} axis={Axis.around(forecast.balances)} days={forecast.last}/>
  </button>
}
