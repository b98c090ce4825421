import ./fixtures { category_cents, small_budget }

type Position = Int where 0 <= it <= 3
type Stop = Int where 0 <= it <= 80_000

fn small_editor() -> Editor { Editor(Household { budget: small_budget() }) }

test "a slider that comes part of the way back refills the last to give first" {
  var editor = small_editor()
  editor.slide_to(3, 28_000)
  editor.slide_to(3, 12_000)
  expect category_cents(editor.household.budget) == [3000, 20_000, 45_000, 132_000]
}

test "after any moves, a slider can go away and come back to where it is now" (
  earlier: List<(Position, Stop)>,
  at: Position,
  stops: List<Stop>,
) {
  var editor = small_editor()
  for (position, stop) in earlier { editor.slide_to(position, stop) }
  before = copy editor.household.budget
  for stop in stops { editor.slide_to(at, stop) }
  editor.slide_to(at, before.categories[at].flexible)
  expect editor.household.budget == before
}

test "a track that's handed on is long enough, whether or not the plan is over its pay" (
  pay_cut: Stop,
  moves: List<(Position, Stop)>,
) {
  var budget = small_budget()
  budget.paychecks[0].amount -= pay_cut
  var editor = Editor(Household { budget })
  for (position, stop) in moves {
    editor.slide_to(position, stop)
    (kept, fresh) = (editor.track(), Track.of(editor.household.budget))
    expect kept.step * kept.notches >= fresh.step * fresh.notches
  }
}

test "a change between two moves of a slider isn't lost" {
  var editor = small_editor()
  editor.slide_to(3, 6000)
  var changed = editor.household
  changed.budget.toggle_lock(1)
  editor.change_to(changed)
  editor.slide_to(3, 7000)
  expect category_cents(editor.household.budget) == [9000, 20_000, 44_000, 127_000]
}

test "each slider's run is one step for Undo and Redo" {
  var editor = small_editor()
  editor.slide_to(3, 1000)
  editor.slide_to(3, 2000)
  editor.slide_to(0, 5000)
  editor.undo()
  expect category_cents(editor.household.budget) == [10_000, 20_000, 45_000, 122_000]
  editor.undo()
  expect editor.household.budget == small_budget() and not editor.can_undo()
  editor.redo()
  expect category_cents(editor.household.budget) == [10_000, 20_000, 45_000, 122_000]
  editor.slide_to(2, 40_000)
  expect not editor.can_redo()
}

test "a slider that came back, or a change that changed nothing, leaves nothing to undo" {
  var editor = small_editor()
  editor.slide_to(3, 20_000)
  editor.slide_to(3, 0)
  editor.change_to(Household { budget: small_budget() })
  expect not editor.can_undo()
}

test "saving a version along the way doesn't stop a slider from coming back" {
  var editor = small_editor()
  editor.slide_to(3, 20_000)
  away = copy editor.household
  var saved = away
  saved.save_version("Bigger flat")
  editor.change_to(saved)
  editor.slide_to(3, 0)
  expect editor.household == Household { ..saved, budget: small_budget() }
  for expected in [saved, away, small_editor().household] {
    editor.undo()
    expect editor.household == expected
  }
}

// Each of these leaves every amount as it was.
type Detour =
  | slide_and_return(Position, Stop)
  | slide_and_undo(Position, Stop)
  | padlock_twice(Position)
  | delete_and_undo(Position)
  | undo_and_redo
  | save_version
  | start_from(Stop)
  | next_month

fn take_detour(edit editor: Editor, detour: Detour) {
  before = copy editor.household
  var changed = copy before
  match detour {
    :slide_and_return(at, stop) => {
      editor.slide_to(at, stop)
      editor.slide_to(at, before.budget.categories[at].flexible)
    }
    :slide_and_undo(at, stop) => {
      // Saving first makes the move a step of its own, even if it's on the same slider.
      changed.save_version("Step {before.versions.size}")
      editor.change_to(changed)
      editor.slide_to(at, stop)
      editor.undo()
    }
    :padlock_twice(at) => {
      changed.budget.toggle_lock(before.budget.categories[at].id)
      editor.change_to(changed)
      editor.change_to(before)
    }
    :delete_and_undo(at) => {
      _ = changed.budget.categories.remove(at)
      editor.change_to(changed)
      editor.undo()
    }
    :undo_and_redo => if editor.can_undo() {
      editor.undo()
      editor.redo()
    }
    :save_version => {
      changed.save_version("Along the way")
      editor.change_to(changed)
    }
    :start_from(opening) => {
      changed.budget.balance.amount = opening
      editor.change_to(changed)
    }
    :next_month => {
      changed.budget.month = before.budget.month.plus_months(1) else panic("it's 2027")
      editor.change_to(changed)
    }
  }
}

test "a slider comes back after any detours that leave the amounts as they were" (
  at: Position,
  legs: List<(Stop, List<Detour>)>,
) {
  var editor = small_editor()
  for (stop, detours) in legs {
    editor.slide_to(at, stop)
    for detour in detours { take_detour(edit editor, detour) }
  }

  expected = Budget { ..editor.household.budget, categories: small_budget().categories }
  editor.slide_to(at, expected.categories[at].flexible)
  expect editor.household.budget == expected
}

type Step = slide(Position, Stop) | padlock(Position) | cut_pay(Stop) | save_version | undo | redo

fn take_step(edit editor: Editor, step: Step) {
  var changed = copy editor.household
  match step {
    :slide(at, stop) => return editor.slide_to(at, stop)
    :undo => return editor.undo()
    :redo => return editor.redo()
    :padlock(at) => changed.budget.toggle_lock(at + 1)
    :cut_pay(cut) => changed.budget.paychecks[0].amount = 100_000 - cut
    :save_version => changed.save_version("Version {editor.household.versions.size}")
  }

  editor.change_to(changed)
}

type Steps = List<Step> where it.size <= max_steps

test "after any steps, Undo goes back through what was seen, and Redo retraces it" (steps: Steps) {
  var editor = small_editor()
  var seen: List<Household> = [editor.household]
  for step in steps {
    take_step(edit editor, step)
    seen.push(editor.household)
  }

  var undone = List<Household>()
  while editor.can_undo() {
    undone.push(editor.household)
    editor.undo()
    expect seen.has(editor.household) and undone.last() != editor.household
  }

  expect editor.household == seen[0]
  for expected in reverse undone {
    editor.redo()
    expect editor.household == expected
  }
}

test "after any steps, each slider's track reaches its most, and where it began" (steps: Steps) {
  var editor = small_editor()
  for step in steps {
    take_step(edit editor, step)
    for at in 0..4 {
      scale = editor.scale(at, 0)
      var raised = copy editor
      raised.slide_to(at, max_cents)
      most = raised.household.budget.categories[at].amount()
      expect scale.home <= most <= scale.track.step * scale.track.notches
    }
  }
}
