// The household as it's being edited, with the memory that lets changes be taken back.
import extra/undo
import ./budget { Budget }
import ./household { Household }
import ./money { Cents }
import ./track { Track }

// A run of moves on one slider. Each move is worked out afresh from `origin`, and never from the
// move before it, which is why coming back restores everything. Letting go doesn't end the run.
// `undo_to` differs from `origin` only if a version has been saved or deleted along the way.
pub data Slide { at: Size, origin: Budget, undo_to: Budget, track: Track }

pub type Editor {
  pub readonly household: Household,
  pub readonly slide: Slide? = none,
  history: undo.History<Household>,
}
  claim if @slide is some(slide) { slide.at < slide.origin.categories.size }

pub fn Editor.new(household: Household) -> Editor {
  Editor { household, history: undo.History<Household>.new(max_steps: 200) }
}

// One run hands its track on to the next. In a plan that's over its pay, a new one could be
// shorter, and the scale would change under the pointer.
pub fn Editor.track(self) -> Track { @slide?.track else Track.of(@household.budget) }

pub fn Editor.slide_to(edit self, at: Size, flexible: Cents) {
  require at < @household.budget.categories.size
  spec origin = origin_of(old self, at)
  claim identical(@household.budget, origin.with_flexible(at, flexible))
  claim identical(origin_of(self, at), origin)
  claim identical(@track(), old @track())

  track = @track()
  if @slide?.at != at { @finish_slide() }
  slide = @slide
    else Slide { at, origin: copy @household.budget, undo_to: @household.budget, track }
  @household.budget = slide.origin.with_flexible(at, flexible)
  @slide = slide
}

// The budget as it was before this slider was first moved.
spec fn origin_of(editor: Editor, at: Size) -> Budget {
  if editor.slide is some(slide) and slide.at == at {
    slide.origin
  } else {
    editor.household.budget
  }
}

// Only the prover uses this. Wherever a slider stops on its way, bringing it back to where it began
// restores the whole budget.
pub fn away_and_back(take editor: Editor, at: Size, stops: [Cents]) -> ProofOnly<Bool> {
  require at < editor.household.budget.categories.size and editor.slide?.at != at
  claim result

  before = copy editor.household.budget
  for stop in stops {
    // No stop disturbs the memory of where the slider began.
    invariant identical(origin_of(editor, at), before)

    editor.slide_to(at, stop)
  }

  editor.slide_to(at, before.categories[at].flexible)
  proof_only(identical(editor.household.budget, before))
}

// Makes any change other than a slider's, as one step for Undo. One that leaves the budget alone,
// such as saving a version, doesn't end a slider's run.
pub fn Editor.change_to(edit self, take changed: Household) {
  if changed == @household { return }
  kept = if changed.budget == @household.budget { copy @slide } else { none }
  @finish_slide()
  @slide = kept.map(slide => Slide { ..slide, undo_to: changed.budget })
  @history.record(replace(edit @household, changed))
}

fn Editor.has_slid(self) -> Bool { @slide is some(slide) and slide.undo_to != @household.budget }

pub fn Editor.can_undo(self) -> Bool { @has_slid() or @history.can_undo() }

pub fn Editor.can_redo(self) -> Bool { not @has_slid() and @history.can_redo() }

pub fn Editor.undo(edit self) {
  @finish_slide()
  @history.undo(edit @household)
}

pub fn Editor.redo(edit self) {
  if not @can_redo() { return }
  @finish_slide()
  @history.redo(edit @household)
}

// A whole run is one step for Undo, or none if the slider came back to where it began.
fn Editor.finish_slide(edit self) {
  slide = @slide.take() else return
  if slide.undo_to != @household.budget {
    @history.record(Household { ..@household, budget: slide.undo_to })
  }
}
