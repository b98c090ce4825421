// All that's saved in the browser: the budget on screen, and the versions to compare it with.
import json { Json }
import ./bank
import ./budget { Budget, Paycheck }
import ./category { Category, Name }
import ./forecast { Forecast, Low }

// A version has no month or balance of its own, so that comparisons are fair.
pub data Version { key name: Name, paychecks: List<Paycheck>, categories: List<Category> }

pub data Household { budget: Budget, versions: List<Version> = [], is_example: Bool = false }

pub Household is Json { is_saved = true }

pub fn Version.of(name: Name, budget: Budget) -> Version {
  Version { name, paychecks: budget.paychecks, categories: budget.categories }
}

// This version's plan, in the month and with the balance and ticks of `budget`. Its row is forecast
// from this, and opening it puts this on screen.
pub fn Version.applied_to(self, budget: Budget) -> Budget {
  claim result.month == budget.month and bank.is_same_reading(result.balance, budget.balance)
  claim identical(result.paychecks, @paychecks) and identical(result.categories, @categories)

  balance = budget.balance.for_version(budget.categories, @categories)
  Budget { month: budget.month, balance, paychecks: @paychecks, categories: @categories }
}

pub fn Version.matches(self, budget: Budget) -> Bool {
  @paychecks == budget.paychecks and @categories == budget.categories
}

// Saves the budget on screen, in place of any version that has this name.
pub fn Household.save_version(edit self, name: Name) {
  claim identical(self, Household { ..old self, versions: @versions })
  claim any saved in @versions {
    saved.name == name
      and identical(saved.paychecks, @budget.paychecks)
      and identical(saved.categories, @budget.categories)
  }

  claim every at, other in old @versions { other.name == name or @versions.get(at) == other }

  // If a name came twice, `read` would refuse the whole household at the next visit.
  claim if have_distinct_names(old @versions) { have_distinct_names(@versions) }

  version = Version.of(name, @budget)
  match @versions.find_where(other => other.name == name) {
    some(at) => @versions[at] = version
    none => @versions.push(version)
  }
}

pub fn Household.delete_version(edit self, name: Str) {
  claim identical(self, Household { ..old self, versions: @versions })
  claim @versions == (old @versions).filter(other => other.name != name)

  @versions.retain(other => other.name != name)
}

spec fn have_distinct_names(versions: [Version]) -> Bool {
  every later in 0..versions.size {
    every earlier in 0..later { versions[earlier].name != versions[later].name }
  }
}

// How a plan fares. `version` is none for the one on screen.
pub type Standing {
  pub readonly version: Version?,
  pub readonly forecast: Forecast,
  pub readonly tightest: Low,
}
  claim @forecast.balances.get(@tightest.day - @forecast.first) == @tightest.balance
  claim every balance in @forecast.balances { balance >= @tightest.balance }

fn Standing.new(take version: Version?, budget: Budget) -> Standing {
  forecast = Forecast.of(version.map(it => it.applied_to(budget)) else budget)
  Standing { version, tightest: forecast.tightest(), forecast }
}

// The forecast is of that plan's pay and categories, in the month and from the balance on screen.
// It's just what opening that version would put there.
spec fn has_its_own_forecast(standing: Standing, on_screen: Budget) -> Bool {
  run = standing.forecast.budget
  version = standing.version else return identical(run, on_screen)
  run.month == on_screen.month
    and bank.is_same_reading(run.balance, on_screen.balance)
    and identical(run.paychecks, version.paychecks)
    and identical(run.categories, version.categories)
    and identical(run, version.applied_to(on_screen))
}

// Ranks the plans by what's left on their tightest day, best first. The one on screen wins a tie.
// A month with no balances has no ranking.
pub fn Household.ranking(self) -> List<Standing> {
  spec is_ranked = @budget.has_balances()
  claim result.size == if is_ranked { @versions.size + 1 } else { 0 }
  claim not is_ranked or any standing in result { standing.version is none }
  claim every version in @versions {
    not is_ranked or any standing in result { standing.version == version }
  }

  claim every standing in result { has_its_own_forecast(standing, @budget) }
  claim every at in 1..result.size {
    result[at - 1].tightest.balance >= result[at].tightest.balance
  }

  if not @budget.has_balances() { return [] }
  var standings: List<Standing> = [Standing(none, @budget)]
  for version in @versions { standings.push(Standing(version, @budget)) }
  standings.sort_with((a, b) => a.tightest.balance > b.tightest.balance)
  standings
}

// Reads what was saved or backed up. The page tells rows apart by their ids, so none may repeat.
pub fn read(text: Str) -> Household? {
  found = try json.try_decode<Household>(text)
  is_sound = are_distinct(found.versions.map(it => it.name))
    and has_distinct_ids(found.budget)
    and found.versions.all(it => has_distinct_ids(it.applied_to(found.budget)))
  if is_sound { found } else { none }
}

fn has_distinct_ids(budget: Budget) -> Bool {
  are_distinct(budget.paychecks.map(it => it.id))
    and are_distinct(budget.categories.map(it => it.id))
    and budget.categories.all(category => are_distinct(category.bills.map(it => it.id)))
}

fn are_distinct<T: Key + Copy + Owned>(keys: [T]) -> Bool { Set.of(keys).size == keys.size }
