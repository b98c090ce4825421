// The household as it's being edited, with the memory that lets changes be taken back.
import extra/undo
import ./budget { Budget, pay_due_of, is_slid_from, within_reach }
import ./giving { amount_of }
import ./household { Household }
import ./money { Cents, max_cents }
import ./track { Grip, Scale, Track }

part proofs/editor

const max_steps = 200

// A run of moves on one slider. Each move is worked out afresh from `origin`, and never from the
// move before it, which is why coming back restores everything. Letting go doesn't end the run.
// `undo_to` differs from `origin` only if the run has been paused along the way.
pub data Slide { at: Size, origin: Budget, undo_to: Budget, track: Track }

// A run that something else interrupted, when it had brought the budget to `left_at`. It goes on
// whenever the budget has the same money again, however that came about.
type Paused { slide: Slide, left_at: Budget }
  claim is_slid_from(@left_at, @slide.origin, @slide.at)

// Nothing else in a budget bears on where a slider's money comes from.
spec fn have_the_same_money(one: Budget, other: Budget) -> Bool {
  one.categories == other.categories
    and pay_due_of(one.month, one.paychecks) == pay_due_of(other.month, other.paychecks)
}

pub type Editor {
  pub readonly household: Household,
  pub readonly slide: Slide? = none,
  paused: List<Paused> = [],
  history: undo.History<Household>,
}
  claim if @slide is some(slide) { slide.at < slide.origin.categories.size }
  // A run's next move never wipes out another change to the budget.
  claim if @slide is some(slide) { is_slid_from(@household.budget, slide.origin, slide.at) }

pub fn Editor.new(household: Household) -> Editor {
  Editor { household, history: undo.History<Household>.new(max_steps: max_steps) }
}

// The run that brought the categories to where they are, if one did.
pub fn Editor.run(self) -> Slide? {
  claim result == run_of(self)

  now = @household.budget
  @run_given(
    @paused.last_where(
      it => it.left_at.categories == now.categories and it.left_at.pay_due() == now.pay_due()
    )
  )
}

// Claims use this in place of `run`, whose sums could overflow.
spec fn run_of(editor: Editor) -> Slide? {
  claim if result is some(run) { is_slid_from(editor.household.budget, run.origin, run.at) }

  editor.run_given(
    editor.paused.last_where(it => have_the_same_money(it.left_at, editor.household.budget))
  )
}

// Another slider's paused run comes first only if the latest slider is back where it began.
fn Editor.run_given(self, paused: read Paused?) -> Slide? {
  now = @household.budget
  earlier = paused?.slide else return @slide
  if @slide is some(slide) and (slide.origin != now or slide.at == earlier.at) { return slide }
  Slide { ..earlier, origin: Budget { ..now, categories: earlier.origin.categories }, undo_to: now }
}

// The budget as it was before this slider was first moved.
fn Editor.origin_given(self, run: Slide?, at: Size) -> Budget {
  if run is some(slide) and slide.at == at { slide.origin } else { @household.budget }
}

spec fn origin_of(editor: Editor, at: Size) -> Budget { editor.origin_given(run_of(editor), at) }

// One run hands its track on to the next. In a plan that's over its pay, a new one could be
// shorter, and the scale would change under the pointer.
pub fn Editor.track(self) -> Track {
  @slide?.track else @run()?.track else Track.of(@household.budget)
}

pub fn Editor.slide_to(edit self, at: Size, flexible: Cents) {
  require at < @household.budget.categories.size
  spec origin = origin_of(old self, at)
  claim identical(@household.budget, origin.with_flexible(at, flexible))
  claim identical(@household.budget.balance, old @household.budget.balance)
  claim identical(origin_of(self, at), origin)
  claim identical(@track(), old @track())
  claim keeps_the_way_back(old self, self)

  track = @track()
  began = @origin_given(@run(), at)
  if @slide?.at != at { @pause_slide() }
  slide = @slide else Slide { at, origin: began, undo_to: @household.budget, track }
  @household.budget = slide.origin.with_flexible(at, flexible)
  @slide = slide
}

// A slider that's away remembers where it began, unless the categories or the month's pay change.
spec fn keeps_the_way_back(before: Editor, after: Editor) -> Bool {
  (was, now) = (before.household.budget, after.household.budget)
  not have_the_same_money(was, now) or every at: Size {
    began_with = origin_of(before, at).categories
    began_with == was.categories or origin_of(after, at).categories == began_with
  }
}

// `amount` is for the whole category, including its bills.
pub fn Editor.slide_to_amount(edit self, at: Size, amount: Int) {
  require at < @household.budget.categories.size
  spec origin = origin_of(old self, at)
  claim is_slid_from(@household.budget, origin, at)
  claim identical(@household.budget.balance, old @household.budget.balance)
  claim amount_of(@household.budget.categories[at]) == within_reach(origin, at, amount)
  claim identical(origin_of(self, at), origin) and identical(@track(), old @track())

  proof is_within_its_run(self, at)
  category = @household.budget.categories[at]
  if amount == category.amount() { return }
  @slide_to(at, (amount - category.billed()).clamp(0, max_cents))
}

// What the notches stand for on a slider that was last taken hold of at `grabbed`.
pub fn Editor.scale(self, at: Size, grabbed: Int) -> Scale {
  require at < @household.budget.categories.size
  claim identical(result.track, @track()) and result.grabbed == grabbed
  claim result.home == amount_of(origin_of(self, at).categories[at])

  Scale { track: @track(), home: @origin_given(@run(), at).categories[at].amount(), grabbed }
}

// Makes any change other than a slider's, as one step for Undo.
pub fn Editor.change_to(edit self, take changed: Household) {
  claim @household == old changed
  claim keeps_the_way_back(old self, self)
  claim if old changed.budget == old @household.budget {
    every at: Size { origin_of(self, at) == origin_of(old self, at) }
  }

  if changed == @household { return }
  @pause_slide()
  @history.record(replace(edit @household, changed))
}

// Takes in what another tab has saved. The history is dropped, or Undo would erase that tab's work.
pub fn Editor.follow(edit self, take saved: Household) {
  claim @household == old saved and not @can_undo() and not @can_redo()
  claim keeps_the_way_back(old self, self)

  @pause_slide()
  @household = saved
  @history.clear()
}

fn Editor.has_slid(self) -> Bool { @slide is some(slide) and slide.undo_to != @household.budget }

pub fn Editor.can_undo(self) -> Bool { @has_slid() or @history.can_undo() }

pub fn Editor.can_redo(self) -> Bool { not @has_slid() and @history.can_redo() }

pub fn Editor.undo(edit self) {
  claim keeps_the_way_back(old self, self)

  @pause_slide()
  @history.undo(edit @household)
}

pub fn Editor.redo(edit self) {
  claim keeps_the_way_back(old self, self)

  if not @can_redo() { return }
  @pause_slide()
  @history.redo(edit @household)
}

// The moves since the last pause are one step for Undo, or none if the slider came back.
fn Editor.pause_slide(edit self) {
  run = @run() else return
  slide = @slide.take() else return
  if slide.undo_to != @household.budget {
    @history.record(Household { ..@household, budget: slide.undo_to })
  }

  if @paused.size == max_steps { _ = @paused.remove(0) }
  @paused.push(Paused { slide: run, left_at: @household.budget })
}
