// The page's household. Every change goes through the editor, and is saved at once.
import json
import locale
import router
import storage
import tab
import time
import widgets/toasts
import ./rules/budget { Budget }
import ./rules/category { Category }
import ./rules/editor { Editor }
import ./rules/example
import ./rules/forecast { Forecast }
import ./rules/household { Household }
import ./rules/track { Scale }

const storage_key = "household"
const unread_key = "household.unread"

pub var today = local_today()

// This stands in while nothing is saved. If it followed `today` into a new month, that would look
// like another tab's change.
pub var first_example = example.household_in(local_today().year_month())

live saved = storage.slot(
  storage_key,
  @first_example,
  from_text: household.read,
  on.outside_change: follow_other_tab(),
)

var editor = Editor(@saved.value)

// Saved text that couldn't be read, newest first.
pub var unread_texts = List<Text>()

live other_tabs = storage.watch(storage_key, on.outside_change: find_unread_texts())

pub live is_unreadable = @saved.is_unreadable
pub live everything = @editor.household
pub live budget = @editor.household.budget
pub live balance = @editor.household.budget.balance
pub live forecast = if @budget.has_balances() { some(Forecast.of(@budget)) } else { none }
pub live versions = @editor.household.versions
pub live ranking = @editor.household.ranking()
pub live can_undo = @editor.can_undo()
pub live can_redo = @editor.can_redo()

// No slider goes past this, and no slider's move changes it.
pub live track_length = @editor.track().step * @editor.track().notches
pub live sliding_id = @editor.slide.map(slide => slide.origin.categories[slide.at].id)

live run = @editor.run()

// The budget as it was before the latest slider was moved.
pub live origin = @run?.origin else @budget

// The category whose slider is away from where it began.
pub live slid_category = if @run is some(run) and run.origin != @budget {
  some(@budget.categories[run.at])
} else {
  none
}

pub fn amount_at_origin(category: Category) -> Int {
  (@origin.categories.first_where(other => other.id == category.id) else category).amount()
}

pub fn scale_of(id: Int, grabbed: Int) -> Scale? {
  @editor.scale(try @budget.position_of(id), grabbed)
}

fn local_today() -> time.Date { locale.local_date(Clock.now()) else time.date(Clock.now()) }

// One long sleep until midnight would end late, since timers stop while a device is asleep.
task follow_the_date {
  run while tab.visible

  loop {
    @today = local_today()
    await sleep(30s)
  }
}

task guard_unsaved_changes {
  run while @saved.has_failed

  await router.ask_before_leaving("Leave, and lose the changes that couldn’t be saved?")
}

task follow_unread_texts {
  restart on @is_unreadable

  find_unread_texts()
}

// The slot leaves such text where it is until the next save, which moves it to a key of its own.
fn find_unread_texts() {
  var keys: List<Text> = [unread_key]
  if @is_unreadable { keys.insert(0, storage_key) }
  @unread_texts = Set.of(keys.filter_map(key => Storage.get(:local, key))).keys()
}

// Only this very text goes, whatever another tab has set aside since it was offered.
pub fn discard_unread(text: Str) {
  if Storage.get(:local, unread_key) == text { _ = Storage.set(:local, unread_key, none) }

  // A save through the slot would set it aside again, in place of an older one.
  _ = Storage.set_if_unchanged(:local, storage_key, text, json.encode(@everything))
  find_unread_texts()
  if @unread_texts.has(text) {
    toasts.show("This browser wouldn’t discard it.", kind: :error)
  }
}

fn follow_other_tab() { @editor.follow(@saved.value) }

pub fn report_other_tab() {
  toasts.show("Another tab had changed this budget. Check it, and try that again.")
}

// This is the only place that saves. A tab may not have heard of another's save, and then its step
// was chosen from a budget that's out of date. It returns false if it refuses the step for that.
fn take_step(step: fn(edit Editor)) -> ignorable Bool {
  shown = copy @editor.household
  @saved.read_again()
  if @saved.value != shown {
    follow_other_tab()
    report_other_tab()
    return false
  }

  step(edit @editor)
  @saved.set(@editor.household)
  find_unread_texts()
  true
}

// `amount` is for the whole category, including its bills.
pub fn slide_to(id: Int, amount: Int) -> ignorable Bool {
  at = @budget.position_of(id) else return false
  take_step(it => it.slide_to_amount(at, amount))
}

pub fn change(make_change: fn(edit Household)) -> ignorable Bool {
  var changed = @editor.household
  make_change(edit changed)
  take_step(it => it.change_to(changed))
}

pub fn change_budget(make_change: fn(edit Budget)) -> ignorable Bool {
  change(it => make_change(edit it.budget))
}

pub fn undo() { take_step(it => it.undo()) }

pub fn redo() { take_step(it => it.redo()) }
