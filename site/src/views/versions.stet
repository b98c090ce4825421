import fields
import icons { Icon }
import extra/data_table
import widgets/dialog
import widgets/toasts
import ../rules/axis { Axis }
import ../rules/category { Name }
import ../rules/differences
import ../rules/household { Standing, Version }
import ../rules/money { dollars }
import ../state
import ./amounts { Dollars }
import ./controls { IconButton }
import ./sparkline { Sparkline }
import ./words

// The table's rows only point into the ranking, which has already put them in order.
data Row { name: Text, rank: Int }

pub Row is fields.Fields

pub view Versions() {
  live columns = [
    data_table.column("name", "Version", sortable: false, cell_class: "wrap"),
    data_table.column("shape", "The month", has_data: false),
    data_table.column(
      "tightest",
      "Tightest day",
      numeric: true,
      cell_class: "wrap",
      has_data: false,
    ),
    data_table.column("gain", "Against now", numeric: true, has_data: false),
    data_table.column("overdrawn", "Days overdrawn", numeric: true, has_data: false),
    data_table.column("closing", "Month ends with", numeric: true, has_data: false),
    data_table.actions_column("Actions", width: 130),
  ]
  live rows = List.filled_by(state.ranking.size, rank => Row {
    name: state.ranking[rank].version?.name else "",
    rank,
  })

  live table = data_table.table(@rows, row => row.name, @columns, is_paged: false)
  live axis = Axis.around(state.ranking.flat_map(standing => standing.forecast.balances))
  live days = state.ranking.map(standing => standing.forecast.last).max() else 0

  <section class="panel versions" aria-labelledby="versions-title" tabindex="-1">
    <header>
      <hgroup>
        <h2 id="versions-title">"Versions, by their tightest day"</h2>
        <p>
          "Save the plan, change something, and compare. Each is carried forward from the same balance, and runs to its own next payday."
        </p>
      </hgroup>
      <SaveForm/>
    </header>
    <data_table.Table table={@table} label="Versions, best first">
      view cell(row, field) {
        standing = state.ranking.get(row.rank) else return
        <Cell standing={standing} field={field} axis={@axis} days={@days}/>
      }
    </data_table.Table>
  </section>
}

view Cell(standing: Standing, field: Str, axis: Axis, days: Int) {
  low = standing.tightest

  match field {
    "name" => {
      <b class="name">{standing.version?.name else "Your plan now"}</b>
      if standing.version?.matches(state.budget) else false {
        <span class="badge">"On screen"</span>
      }
      if standing.version is some(version) and has_other_pay(version) {
        <small class="other-pay">
          "Pay differs: " <Dollars cents={version.applied_to(state.budget).income()}/> " this month"
        </small>
      }
    }
    "shape" => <Sparkline forecast={standing.forecast} axis={axis} days={days}/>
    "tightest" if standing.forecast.is_blank => <span class="tightest muted">
      "Nothing planned"
    </span>
    "tightest" => <span class="tightest">
      <b class.short={low.balance < 0}><Dollars cents={low.balance}/></b>
      " on {words.date(standing.forecast, low.day)}"
    </span>
    "gain" => <span class="gain">
      <Dollars cents={low.balance - state.forecast.tightest().balance} is_change/>
    </span>
    "overdrawn" => <span class="days-overdrawn">"{standing.forecast.days_overdrawn()}"</span>
    "closing" => <span class="ends-with"><Dollars cents={standing.forecast.closing()}/></span>
    else => if standing.version is some(version) { <Actions version={version}/> }
  }
}

fn has_other_pay(version: Version) -> Bool {
  not differences.is_same_pay(version.paychecks, state.budget.paychecks)
}

view Actions(version: Version) {
  <div class="actions">
    <button
      class="small"
      aria-label="Open {version.name}"
      disabled={version.matches(state.budget)}
      on.click={open(version)}
    >
      "Open"
    </button>
    <IconButton
      label="Delete {version.name}"
      icon={icons.trash_2}
      // The second half of a double click would land on the next row's button.
      on.click={if event.click_count <= 1 { delete(version.name) }}
    />
  </div>
}

view SaveForm() {
  var typed = ""

  live name = Name.of(@typed.trim())

  fn save() {
    entered = @name else return
    if state.change(household => household.save_version(entered)) { @typed = "" }
  }

  <form on.submit={save()}>
    <input
      aria-label="Version name"
      placeholder="Name this version"
      maxlength="40"
      value={edit @typed}
    />
    <button class="primary" disabled={@name is none}>
      <Icon name={icons.bookmark_plus}/>
      if state.versions.any(it => it.name == @name) { "Replace version" } else { "Save version" }
    </button>
  </form>
}

action open(version: Version) {
  skip if running

  detail = warnings(version).join(" ")
  if not detail.is_empty() {
    if not await dialog.confirm("Open “{version.name}”?", detail: detail, accept: "Replace it") {
      return
    }

    // The answer only covers what was asked.
    if warnings(version).join(" ") != detail { return state.report_other_tab() }
  }

  if state.change_budget(budget => budget = version.applied_to(budget)) {
    toasts.show("Opened “{version.name}”.")
  }
}

// Each is a sentence on something that opening this version would undo.
fn warnings(version: Version) -> List<Text> {
  plan = state.budget
  var found = List<Text>()
  if has_other_pay(version) {
    (was, now) = (plan.income(), version.applied_to(plan).income())
    found.push(
      if now == was {
        "Your pay will change in its dates or amounts, though it’s still {dollars(now)} this month."
      } else {
        "Your pay will change from {dollars(was)} to {dollars(now)} this month."
      }
    )
  }

  for broken in differences.broken_padlocks(plan.categories, version.categories) {
    fate = broken.now.map(now => "change to {dollars(now.amount())}") else "be removed"
    found.push("{broken.was.name} is padlocked at {dollars(broken.was.amount())}, and will {fate}.")
  }

  if not state.versions.any(it => it.matches(plan)) {
    found.push("The plan on screen isn’t saved as a version, and will be replaced.")
  }

  found
}

fn delete(name: Str) {
  if state.change(household => household.versions.retain(version => version.name != name)) {
    toasts.show("Deleted “{name}”. Undo brings it back.")
  }
}
