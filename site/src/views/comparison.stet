import ../state
import ./amounts { Dollars }

// Chooses the saved version, if any, that's drawn over the strip.
pub view Comparison(edit chosen: Text?) {
  if state.versions.is_empty() { return }
  <div class="comparison" role="group" aria-label="Compare with">
    <span>"Compare with"</span>
    for standing in state.ranking key standing.version?.name {
      // The plan on screen is the strip itself.
      version = standing.version else continue
      is_chosen = @chosen == version.name
      <button
        class="small"
        aria-pressed={is_chosen}
        on.click={@chosen = if is_chosen { none } else { version.name }}
      >
        <i></i>
        <span>
          "{version.name} "
          if not standing.forecast.is_blank {
            <small>"low " <Dollars cents={standing.tightest.balance}/></small>
          }
        </span>
      </button>
    }
  </div>
}
