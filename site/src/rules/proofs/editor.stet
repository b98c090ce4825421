// The rule that dragging a slider away and back restores every amount. Only the prover uses these.
// As in a browser, a thumb that's moved to the notch that it's already drawn on does nothing.
part of editor

// Wherever a slider stops on its way, bringing it back to the amount that it has now restores the
// whole budget, even if it's now partway through a run.
pub fn away_and_back(take editor: Editor, at: Size, stops: [Cents]) -> ProofOnly<Bool> {
  require at < editor.household.budget.categories.size
  claim result

  before = copy editor.household.budget
  spec origin = origin_of(editor, at)
  for stop in stops {
    // No stop disturbs the memory of where the slider began.
    invariant identical(origin_of(editor, at), origin)

    editor.slide_to(at, stop)
  }

  editor.slide_to(at, before.categories[at].flexible)
  proof one_budget_for_each_amount(origin, before, editor.household.budget, at)
  proof_only(identical(editor.household.budget, before))
}

// A slider that comes back to the notch on which its run began restores the whole budget. Each move
// has a grip of its own, so that holds however often the pointer lets go or the keys take over.
pub fn back_to_the_first_notch(
  take editor: Editor,
  at: Size,
  moves: [(Grip, Int, Int)],
  last_grip: Grip,
  last_grabbed: Int,
) -> ProofOnly<Bool> {
  require at < editor.household.budget.categories.size
  require editor.origin_given(editor.run(), at) == editor.household.budget
  claim result

  proof is_within_its_run(editor, at)
  before = copy editor.household.budget
  scale = editor.scale(at, before.categories[at].amount())
  first_notch = scale.notch_of(scale.grabbed)
  for (grip, grabbed, notch) in moves {
    invariant identical(origin_of(editor, at), before) and identical(editor.track(), scale.track)

    if notch != editor.thumb(at, grabbed) { editor.move_thumb(at, grip, grabbed, notch) }
  }

  if first_notch != editor.thumb(at, last_grabbed) {
    editor.move_thumb(at, last_grip, last_grabbed, first_notch)
  }

  proof is_within_its_run(editor, at)
  proof one_budget_for_each_amount(before, before, editor.household.budget, at)
  proof_only(identical(editor.household.budget, before))
}

// So does one that's taken hold of partway through a run, and comes back to that notch.
pub fn back_to_the_grabbed_notch(
  take editor: Editor,
  at: Size,
  moves: [(Grip, Int)],
  last_grip: Grip,
) -> ProofOnly<Bool> {
  require at < editor.household.budget.categories.size
  claim result

  proof is_within_its_run(editor, at)
  before = copy editor.household.budget
  spec origin = origin_of(editor, at)
  grabbed = before.categories[at].amount()
  scale = editor.scale(at, grabbed)
  first_notch = scale.notch_of(grabbed)
  var thumb = first_notch
  for (grip, notch) in moves {
    invariant identical(origin_of(editor, at), origin) and identical(editor.track(), scale.track)
    invariant is_slid_from(editor.household.budget, origin, at)

    // No other amount is ever drawn on the first notch.
    invariant thumb != first_notch or amount_of(editor.household.budget.categories[at]) == grabbed

    if notch != thumb { thumb = editor.move_thumb(at, grip, grabbed, notch) }
  }

  if first_notch != thumb { editor.move_thumb(at, last_grip, grabbed, first_notch) }
  proof one_budget_for_each_amount(origin, before, editor.household.budget, at)
  proof_only(identical(editor.household.budget, before))
}

// Does what the Slider view does with a new notch, and returns the one that it's then drawn on.
fn Editor.move_thumb(edit self, at: Size, grip: Grip, grabbed: Int, notch: Int) -> ignorable Int {
  require at < @household.budget.categories.size
  spec origin = origin_of(old self, at)
  spec marked = (old self).scale(at, grabbed)
  claim is_slid_from(@household.budget, origin, at)
  claim identical(origin_of(self, at), origin) and identical(@track(), old @track())
  claim if notch == marked.notch_of(marked.home) {
    amount_of(@household.budget.categories[at]) == marked.home
  }

  claim if within_reach(origin, at, grabbed) == grabbed {
    amount_of(@household.budget.categories[at]) == grabbed
      or (notch != marked.notch_of(grabbed) and result != marked.notch_of(grabbed))
  }

  scale = @scale(at, grabbed)
  var held = copy grip
  @slide_to_amount(at, held.move_to(scale, notch))
  amount = @household.budget.categories[at].amount()
  prove within_reach(origin, at, scale.home) == scale.home

  // It has stopped either beyond the marks, or on the notch that it was moved to.
  proof track.grabbed_has_its_own_notch(scale, amount)
  proof track.a_slider_stays_where_it_is_put(scale, notch)
  scale.notch_of(amount)
}

fn Editor.thumb(self, at: Size, grabbed: Int) -> Int {
  @scale(at, grabbed).notch_of(@household.budget.categories[at].amount())
}

proof fn is_within_its_run(editor: Editor, at: Size) {
  require at < editor.household.budget.categories.size

  spec amount = amount_of(editor.household.budget.categories[at])
  claim is_slid_from(editor.household.budget, origin_of(editor, at), at)
  claim within_reach(origin_of(editor, at), at, amount) == amount
}

proof fn one_budget_for_each_amount(origin: Budget, one: Budget, other: Budget, at: Size) {
  require is_slid_from(one, origin, at) and is_slid_from(other, origin, at)
  require one.categories[at].flexible == other.categories[at].flexible
  claim identical(one, other)
}
