// The household as it's being edited, with the memory that lets changes be taken back.
import extra/undo
import ./budget { Budget, income_of, is_slid_from, within_reach }
import ./giving { amount_of }
import ./household { Household }
import ./money { Cents, max_cents }
import ./track { Grip, Scale, Track }

part proofs/editor

// A run of moves on one slider. Each move is worked out afresh from `origin`, and never from the
// move before it, which is why coming back restores everything. Letting go doesn't end the run.
// `undo_to` differs from `origin` only if a version has been saved or deleted along the way.
pub data Slide { at: Size, origin: Budget, undo_to: Budget, track: Track }

pub type Editor {
  pub readonly household: Household,
  pub readonly slide: Slide? = none,
  history: undo.History<Household>,
}
  claim if @slide is some(slide) { slide.at < slide.origin.categories.size }
  // A run never outlasts another change to the budget, which its next move would wipe out.
  claim if @slide is some(slide) { is_slid_from(@household.budget, slide.origin, slide.at) }

pub fn Editor.new(household: Household) -> Editor {
  Editor { household, history: undo.History<Household>.new(max_steps: 200) }
}

// One run hands its track on to the next. In a plan that's over its pay, a new one could be
// shorter, and the scale would change under the pointer.
pub fn Editor.track(self) -> Track { @slide?.track else Track.of(@household.budget) }

pub fn Editor.slide_to(edit self, at: Size, flexible: Cents) {
  require at < @household.budget.categories.size
  spec origin = origin_of(old self, at)
  claim identical(@household.budget, origin.with_flexible(at, flexible))
  claim identical(origin_of(self, at), origin)
  claim identical(@track(), old @track())
  claim keeps_the_way_back(old self, self)

  track = @track()
  if @slide?.at != at { @finish_slide() }
  slide = @slide
    else Slide { at, origin: copy @household.budget, undo_to: @household.budget, track }
  @household.budget = slide.origin.with_flexible(at, flexible)
  @slide = slide
}

// The budget as it was before this slider was first moved.
spec fn origin_of(editor: Editor, at: Size) -> Budget {
  if editor.slide is some(slide) and slide.at == at {
    slide.origin
  } else {
    editor.household.budget
  }
}

// A slider that's away remembers where it began, unless the categories or the month's pay change.
spec fn keeps_the_way_back(before: Editor, after: Editor) -> Bool {
  (was, now) = (before.household.budget, after.household.budget)
  now.categories != was.categories
    or income_of(now.month, now.paychecks) != income_of(was.month, was.paychecks)
    or every at: Size {
      began_with = origin_of(before, at).categories
      began_with == was.categories or origin_of(after, at).categories == began_with
    }
}

// `amount` is for the whole category, including its bills.
pub fn Editor.slide_to_amount(edit self, at: Size, amount: Int) {
  require at < @household.budget.categories.size
  spec origin = origin_of(old self, at)
  claim is_slid_from(@household.budget, origin, at)
  claim amount_of(@household.budget.categories[at]) == within_reach(origin, at, amount)
  claim identical(origin_of(self, at), origin) and identical(@track(), old @track())

  proof is_within_its_run(self, at)
  category = @household.budget.categories[at]
  if amount == category.amount() { return }
  @slide_to(at, (amount - category.billed()).clamp(0, max_cents))
}

// What the notches stand for on a slider that was last taken hold of at `grabbed`.
pub fn Editor.scale(self, at: Size, grabbed: Int) -> Scale {
  require at < @household.budget.categories.size
  claim identical(result.track, @track()) and result.grabbed == grabbed
  claim result.home == amount_of(origin_of(self, at).categories[at])

  origin = if @slide is some(slide) and slide.at == at { slide.origin } else { @household.budget }
  Scale { track: @track(), home: origin.categories[at].amount(), grabbed }
}

// Makes any change other than a slider's, as one step for Undo. One that leaves the budget alone,
// such as saving a version, doesn't end a slider's run.
pub fn Editor.change_to(edit self, take changed: Household) {
  claim @household == old changed
  claim keeps_the_way_back(old self, self)
  claim if old changed.budget == old @household.budget {
    every at: Size { origin_of(self, at) == origin_of(old self, at) }
  }

  if changed == @household { return }
  kept = if changed.budget == @household.budget { copy @slide } else { none }
  @finish_slide()
  @slide = kept.map(slide => Slide { ..slide, undo_to: changed.budget })
  @history.record(replace(edit @household, changed))
}

fn Editor.has_slid(self) -> Bool { @slide is some(slide) and slide.undo_to != @household.budget }

pub fn Editor.can_undo(self) -> Bool { @has_slid() or @history.can_undo() }

pub fn Editor.can_redo(self) -> Bool { not @has_slid() and @history.can_redo() }

pub fn Editor.undo(edit self) {
  claim keeps_the_way_back(old self, self)

  @finish_slide()
  @history.undo(edit @household)
}

pub fn Editor.redo(edit self) {
  claim keeps_the_way_back(old self, self)

  if not @can_redo() { return }
  @finish_slide()
  @history.redo(edit @household)
}

// A whole run is one step for Undo, or none if the slider came back to where it began.
fn Editor.finish_slide(edit self) {
  slide = @slide.take() else return
  if slide.undo_to != @household.budget {
    @history.record(Household { ..@household, budget: slide.undo_to })
  }
}
