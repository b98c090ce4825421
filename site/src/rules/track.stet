// How a slider's position turns into an amount. Positions are round numbers of dollars, so an
// amount such as $135.49 could never be reached again unless the slider remembered it.
import ./budget { Budget, unassigned_of }
import ./giving { amount_of, spare_of }

const max_notches = 400

// A mark pulls the pointer in from this fraction of the track on either side.
const reach_divisor = 60

// `step` is the cents from one notch to the next.
pub data Track { step: Int, notches: Int } where step > 0

// All of a budget's sliders share a track, so what one gains is as long as what the others lose.
pub fn Track.of(budget: Budget) -> Track {
  claim result.notches >= 2

  // It's long enough for each slider to take all the money that it may.
  claim every at, category in budget.categories {
    room = max(unassigned_of(budget), 0) + spare_of(budget.categories, at)
    amount_of(category) + (if category.is_locked { 0 } else { room })
      <= result.step * result.notches
  }

  movable = max(budget.unassigned(), 0) + budget.spare()
  reaches =
    budget.categories.map(it => if it.is_locked { it.amount() } else { it.floor() + movable })
  longest = reaches.max() else 0
  step = step_for(longest)

  // Even the shortest track has a notch between its ends, for an amount that's at neither.
  Track { step, notches: max(longest.ceil_div(step), 2) }
}

// The steps are $1, $5, $10, $50, $100 and so on.
fn step_for(longest: Int) -> Int {
  var step = 100
  while step * 5 * max_notches < longest { step *= 10 }
  if step * max_notches < longest { step * 5 } else { step }
}

pub fn Track.percent(self, amount: Int) -> F64 { 100.0 * F64(amount) / F64(@step * @notches) }

// An amount that took the notch at an end would stop the slider from getting to that end.
fn Track.off_the_ends(self, notch: Int, amount: Int) -> Int {
  if 0 < amount < @step * @notches { max(min(notch, @notches - 1), 1) } else { notch }
}

// What one slider's notches stand for. Two exact amounts each have a notch to themselves: `home`,
// where its run began, and `grabbed`, where it was last taken hold of. A browser says nothing until
// the notch changes, so there'd be no way back from another amount that was drawn on theirs.
pub data Scale { track: Track, home: Int, grabbed: Int }

data Mark { amount: Int, notch: Int }

// Moves another amount's notch, if need be, to its own side of this mark.
fn Mark.beside(self, notch: Int, amount: Int) -> Int {
  if amount == @amount { return @notch }
  if amount < @amount { min(notch, @notch - 1) } else { max(notch, @notch + 1) }
}

fn Scale.home_mark(self) -> Mark {
  nearest = (@home + @track.step / 2).floor_div(@track.step)
  Mark { amount: @home, notch: @track.off_the_ends(nearest, @home) }
}

fn Scale.grabbed_mark(self) -> Mark {
  notch = @track.off_the_ends(@away_from_home(@grabbed), @grabbed)
  Mark { amount: @grabbed, notch: @home_mark().beside(notch, @grabbed) }
}

// A slider that stops between notches is drawn on the one that it was heading for, so the way back
// takes as many steps as the way out.
fn Scale.away_from_home(self, amount: Int) -> Int {
  if amount < @home { amount.floor_div(@track.step) } else { amount.ceil_div(@track.step) }
}

pub fn Scale.notch_of(self, amount: Int) -> Int {
  @home_mark().beside(@grabbed_mark().beside(@away_from_home(amount), amount), amount)
}

pub fn Scale.amount_at(self, notch: Int) -> Int {
  claim result == @home or result == @grabbed or result == notch * @track.step

  if notch == @home_mark().notch { return @home }
  if notch == @grabbed_mark().notch { @grabbed } else { notch * @track.step }
}

pub proof fn home_has_its_own_notch(scale: Scale, other: Int) {
  claim scale.amount_at(scale.notch_of(scale.home)) == scale.home
  claim if other != scale.home { scale.notch_of(other) != scale.notch_of(scale.home) }
}

// A notch that was off the track could never be come back to.
pub proof fn the_marks_are_on_the_track(scale: Scale) {
  spec length = scale.track.step * scale.track.notches

  require scale.track.notches >= 2 and 0 <= scale.home <= length and 0 <= scale.grabbed <= length

  claim 0 <= scale.notch_of(scale.home) <= scale.track.notches
  claim 0 <= scale.notch_of(scale.grabbed) <= scale.track.notches
}

// Between the marks, a slider only stops on whole notches.
pub proof fn grabbed_has_its_own_notch(scale: Scale, other: Int) {
  spec is_between = scale.home < other < scale.grabbed or scale.grabbed < other < scale.home
  claim if other != scale.grabbed and not is_between {
    scale.notch_of(other) != scale.notch_of(scale.grabbed)
  }
}

// The slider has been at both marks, so they lie between its floor and the most that it can reach.
pub proof fn a_key_is_undone_by_its_opposite(
  scale: Scale,
  floor: Int,
  most: Int,
  notch: Size,
  direction: Int,
) {
  require floor <= scale.home <= most and floor <= scale.grabbed <= most
  require direction == 1 or direction == -1

  spec from = scale.amount_at(notch)
  spec to = scale.amount_at(notch + direction).clamp(floor, most)
  claim if floor <= from <= most and to != from {
    scale.amount_at(scale.notch_of(to) - direction) == from
  }
}

pub proof fn further_along_is_more_money(scale: Scale, notch: Int, other: Int) {
  claim if other > notch { scale.amount_at(other) > scale.amount_at(notch) }
  claim if other < notch { scale.amount_at(other) < scale.amount_at(notch) }
}

pub proof fn a_slider_stays_where_it_is_put(scale: Scale, notch: Int) {
  claim scale.notch_of(scale.amount_at(notch)) == notch

  further_along_is_more_money(scale, notch, scale.home_mark().notch)
  further_along_is_more_money(scale, notch, scale.grabbed_mark().notch)
}

// What a slider is being moved with. A pointer is a mouse or a finger.
pub type Means = pointer | keys

// A hold on a slider. A mark only pulls a pointer that has left it behind, so that a small nudge is
// still possible. The keys move by whole notches, and so need no pull.
pub type Grip {
  pub readonly means: Means,
  has_left_home: Bool = false,
  has_left_grabbed: Bool = false,
}

pub fn Grip.new(means: Means) -> Grip { Grip { means } }

pub fn Grip.switch_to_keys(edit self) { @means = :keys }

// Returns the amount that the slider stands for, now that it has moved to this notch.
pub fn Grip.move_to(edit self, scale: Scale, notch: Int) -> Int {
  claim if notch == scale.notch_of(scale.home) { result == scale.home }
  claim if notch == scale.notch_of(scale.grabbed) { result == scale.grabbed }
  claim (@means == :pointer and (result == scale.home or result == scale.grabbed))
    or result == scale.amount_at(notch)

  reach = if @means == :pointer { scale.track.notches / reach_divisor } else { 0 }
  to_home = (scale.notch_of(scale.home) - notch).abs()
  to_grabbed = (scale.notch_of(scale.grabbed) - notch).abs()
  if to_home > reach { @has_left_home = true }
  if to_grabbed > reach { @has_left_grabbed = true }
  home_pulls = to_home == 0 or (@has_left_home and to_home <= reach)
  grabbed_pulls = to_grabbed == 0 or (@has_left_grabbed and to_grabbed <= reach)
  if grabbed_pulls and not (home_pulls and to_home < to_grabbed) { return scale.grabbed }
  if home_pulls { scale.home } else { scale.amount_at(notch) }
}
