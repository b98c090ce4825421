import fields
import icons { Icon }
import extra/data_table
import widgets/dialog
import widgets/toasts
import ../rules/axis { Axis }
import ../rules/budget { pay_due_in }
import ../rules/category { Name }
import ../rules/differences
import ../rules/household { Standing, Version }
import ../rules/money { dollars }
import ../state
import ./amounts { Dollars }
import ./controls { IconButton }
import ./sparkline { Sparkline }
import ./words

// The table's rows only point into the ranking, which has already put them in order. A month with
// no balances has none, so there the plan comes first, and then the versions as they were saved.
// `name` is none for the plan on screen.
data Row { name: Text?, rank: Int }

pub Row is fields.Fields

// The table needs text for an id, and a version may be called anything.
fn Row.id(self) -> Text { @name.map(name => "version {name}") else "plan" }

// The columns that only a ranked month has.
table Figure | label: Str {
  shape      | "The month"
  tightest   | "Tightest day"
  gain       | "Against now"
  overdrawn  | "Days overdrawn"
  closing    | "Month ends with"
}

fn Figure.column(self) -> data_table.Column {
  data_table.column(
    @name,
    @label,
    numeric: self != :shape,
    cell_class: if self == :tightest { "wrap" } else { none },
    has_data: false,
  )
}

pub view Versions() {
  live is_ranked = state.budget.has_balances()
  live columns = [data_table.column("name", "Version", sortable: false, cell_class: "wrap")]
    + (if @is_ranked { Figure.all.map(it => it.column()) } else { [] })
    + [data_table.actions_column("Actions", width: 130)]
  live names: List<Text?> = if @is_ranked {
    state.ranking.map(it => it.version?.name)
  } else {
    [none] + state.versions.map(it => some(Text(it.name)))
  }

  live rows = List.filled_by(@names.size, rank => Row { name: @names[rank], rank })
  live table = data_table.table(@rows, row => row.id(), @columns, is_paged: false)
  live axis = Axis.around(state.ranking.flat_map(standing => standing.forecast.balances))
  live days = state.ranking.map(standing => standing.forecast.last).max() else 0

  <section class="panel versions" aria-labelledby="versions-title" tabindex="-1">
    <header>
      <hgroup>
        <h2 id="versions-title">
          if @is_ranked { "Versions, by their tightest day" } else { "Versions" }
        </h2>
        <p>
          if @is_ranked {
            "Save the plan, change something, and compare. Each is carried forward from the same balance, and runs to its own next payday."
          } else {
            "They can be saved and opened here, but not ranked, since this month has no balances."
          }
        </p>
      </hgroup>
      <SaveForm/>
    </header>
    <data_table.Table
      table={@table}
      label={if @is_ranked { "Versions, best first" } else { "Versions" }}
    >
      view cell(row, field) {
        match field {
          "name" => <Title version={state.versions.first_where(it => it.name == row.name)}/>
          "actions" => if state.versions.first_where(it => it.name == row.name) is some(version) {
            <Actions version={version}/>
          }
          else => {
            figure = Figure.from_name(field) else panic("every other column is a figure")
            standing = state.ranking.get(row.rank) else return
            <FigureCell standing={standing} figure={figure} axis={@axis} days={@days}/>
          }
        }
      }
    </data_table.Table>
  </section>
}

view Title(version: Version?) {
  <b class="name">{version?.name else "Your plan now"}</b>

  saved = version else return

  if saved.matches(state.budget) { <span class="badge">"On screen"</span> }
  if has_other_pay(saved) {
    pay = pay_due_in(state.budget.month, saved.paychecks)
    <small class="other-pay">"Pay differs: " <Dollars cents={pay}/> " this month"</small>
  }
}

view FigureCell(standing: Standing, figure: Figure, axis: Axis, days: Int) {
  low = standing.tightest

  match figure {
    :shape => <Sparkline forecast={standing.forecast} axis={axis} days={days}/>
    :tightest if standing.forecast.is_blank => <span class="tightest muted">"Nothing planned"</span>
    :tightest => <span class="tightest">
      <b class.short={low.balance < 0}><Dollars cents={low.balance}/></b>
      " on {words.date(standing.forecast, low.day)}"
    </span>
    :gain => if state.forecast is some(plan) {
      <span class="gain"><Dollars cents={low.balance - plan.tightest().balance} is_change/></span>
    }
    :overdrawn => <span class="days-overdrawn">"{standing.forecast.days_overdrawn()}"</span>
    :closing => <span class="ends-with"><Dollars cents={standing.forecast.closing()}/></span>
  }
}

fn has_other_pay(version: Version) -> Bool {
  not differences.is_same_pay(version.paychecks, state.budget.paychecks)
}

view Actions(version: Version) {
  <div class="actions">
    <button
      class="small"
      aria-label="Open {version.name}"
      disabled={version.matches(state.budget)}
      on.click={open(version)}
    >
      "Open"
    </button>
    <IconButton
      label="Delete {version.name}"
      icon={icons.trash_2}
      // The second half of a double click would land on the next row's button.
      on.click={if event.click_count <= 1 { delete(version.name) }}
    />
  </div>
}

view SaveForm() {
  var typed = ""

  live name = Name.of(@typed.trim())

  fn save() {
    entered = @name else return
    if state.change(household => household.save_version(entered)) { @typed = "" }
  }

  <form on.submit={save()}>
    <input
      aria-label="Version name"
      placeholder="Name this version"
      maxlength="40"
      value={edit @typed}
    />
    <button class="primary" disabled={@name is none}>
      <Icon name={icons.bookmark_plus}/>
      if state.versions.any(it => it.name == @name) { "Replace version" } else { "Save version" }
    </button>
  </form>
}

action open(version: Version) {
  skip if running

  detail = warnings(version).join(" ")
  if not detail.is_empty() {
    if not await dialog.confirm("Open “{version.name}”?", detail: detail, accept: "Replace it") {
      return
    }

    // The answer only covers what was asked.
    if warnings(version).join(" ") != detail { return state.report_other_tab() }
  }

  if state.change_budget(budget => budget = version.applied_to(budget)) {
    toasts.show("Opened “{version.name}”.")
  }
}

// Each is a sentence on something that opening this version would undo.
fn warnings(version: Version) -> List<Text> {
  plan = state.budget
  var found = List<Text>()
  if has_other_pay(version) {
    (was, now) = (plan.pay_due(), pay_due_in(plan.month, version.paychecks))
    found.push(
      if now == was {
        "Your pay will change in its dates or amounts, though it’s still {dollars(now)} this month."
      } else {
        "Your pay will change from {dollars(was)} to {dollars(now)} this month."
      }
    )
  }

  for broken in differences.broken_padlocks(plan.categories, version.categories) {
    fate = broken.now.map(now => "change to {dollars(now.amount())}") else "be removed"
    found.push("{broken.was.name} is padlocked at {dollars(broken.was.amount())}, and will {fate}.")
  }

  if not state.versions.any(it => it.matches(plan)) {
    found.push("The plan on screen isn’t saved as a version, and will be replaced.")
  }

  found
}

fn delete(name: Str) {
  if state.change(household => household.delete_version(name)) {
    toasts.show("Deleted “{name}”. Undo brings it back.")
  }
}
