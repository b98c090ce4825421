import browser
import icons { Icon }
import json
import time { Date }
import widgets/dialog
import widgets/menus
import widgets/toasts
import ../rules/budget { Budget }
import ../rules/example
import ../rules/household { Household }
import ../state
import ./controls { IconButton }
import ./month_picker { MonthPicker }

pub view Masthead() {
  <header class="masthead">
    <h1><Icon name={icons.sliders_horizontal}/>"Paycheck Budget Sliders"</h1>
    <MonthPicker/>
    if state.everything.is_example { <ExampleNotice/> }
    <div class="tools">
      <IconButton
        label="Undo"
        icon={icons.undo_2}
        disabled={not state.can_undo}
        on.click={state.undo()}
      />
      <IconButton
        label="Redo"
        icon={icons.redo_2}
        disabled={not state.can_redo}
        on.click={state.redo()}
      />
      <MoreMenu/>
    </div>
  </header>
}

view ExampleNotice() {
  <div class="example">
    <span>"This is an example household."</span>
    <button class="small primary" on.click={start_afresh()}>"Start my own"</button>
    <button class="small ghost" on.click={state.change(it => it.is_example = false)}>
      "Keep it"
    </button>
  </div>
}

view MoreMenu() {
  var is_restoring = false

  <menus.Menu aria-label="More" class="ghost icon">
    view label() { <Icon name={icons.ellipsis}/> }
    <menus.MenuItem on.click={download_backup()}>"Download a backup"</menus.MenuItem>
    <menus.MenuItem on.click={@is_restoring = true}>"Restore a backup…"</menus.MenuItem>
    <menus.MenuItem on.click={replace_with(fresh_example())}>"Show the example"</menus.MenuItem>
    <menus.MenuItem on.click={start_afresh()}>"Start from nothing"</menus.MenuItem>
  </menus.Menu>
  if @is_restoring { <RestoreDialog on.close={@is_restoring = false}/> }
}

view RestoreDialog(on.close) {
  <dialog.Dialog aria-labelledby="restore-title" on.close={on.close()}>
    <div class="stack">
      <h2 id="restore-title">"Restore a backup"</h2>
      <input
        type="file"
        aria-label="Backup file"
        on.change={
          for file in event.files { restore(file) }
          on.close()
        }
      />
      <button on.click={on.close()}>"Cancel"</button>
    </div>
  </dialog.Dialog>
}

fn fresh_example() -> Household { example.household_in(state.today.year_month()) }

fn blank_on(date: Date) -> Household { Household { budget: Budget(0, date) } }

fn start_afresh() { replace_with(blank_on(state.today)) }

fn download_backup() {
  Files.download(File([json.encode(state.everything)], "budget-{state.today}.json"))
}

action restore(file: File) {
  queue if running

  text = await Files.read_text(file)
  match household.read(text else "") {
    some(restored) => replace_with(restored)
    none => toasts.show("That file isn’t a backup from this page.", kind: :error)
  }
}

action replace_with(replacement: Household) {
  skip if running

  untouched = [state.first_example, fresh_example(), blank_on(state.budget.balance.date)]
  if not untouched.has(state.everything) {
    detail = "That includes your pay, your categories and your saved versions."
    is_sure = await dialog.confirm(
      "Replace this budget?",
      detail: detail,
      accept: "Replace it",
      is_destructive: true,
    )
    if not is_sure { return }
  }

  state.change(it => it = copy replacement)
}
