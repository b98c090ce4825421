import locale
import ../rules/budget { Budget }
import ../rules/money { dollars }
import ../state
import ./amounts { Dollars, Room, longest_up_to }
import ./paychecks { Paychecks }
import ./words

pub view Income() {
  budget = state.budget

  // No slider takes the categories past the pay, or past what they came to before it moved.
  longest = longest_up_to(max(budget.pay_due(), state.origin.assigned()))
  longest_unassigned = if state.origin.overrun() > 0 { -longest } else { longest }

  <section class="panel" aria-label="Income">
    <Paychecks/>
    <dl class="equation">
      <div>
        <dt>"{locale.month_name(budget.month.month)} pay"</dt><dd>{dollars(budget.pay_due())}</dd>
      </div>
      <div data-sign="=">
        <dt>"In categories"</dt>
        <dd><Room longest={dollars(longest)}>{dollars(budget.assigned())}</Room></dd>
      </div>
      <div data-sign="+" class.short={budget.overrun() > 0}>
        <dt>"Unassigned"</dt>
        <dd>
          <Room longest={dollars(longest_unassigned)}><Dollars cents={budget.unassigned()}/></Room>
        </dd>
      </div>
    </dl>
    <Shares budget={budget}/>
    <Movement budget={budget}/>
  </section>
}

view Shares(budget: Budget) {
  whole = F64(max(budget.pay_due() + budget.overrun(), 1))

  <div class="shares" aria-hidden="true">
    for category in budget.categories {
      <span
        class="emblem-{category.emblem.name}"
        data-tip="{category.name} {dollars(category.amount())}"
        style.width="{100.0 * F64(category.amount()) / whole}%"
      ></span>
    }
    if budget.overrun() > 0 {
      <div class="overrun" style.width="{100.0 * F64(budget.overrun()) / whole}%"></div>
    }
  </div>
}

// This line keeps its height whatever it says, so the sliders below never move during a drag.
view Movement(budget: Budget) {
  <div class="movement" tabindex="-1">
    if budget.overrun() > 0 {
      <Overrun budget={budget}/>
    } else if state.slid_category is some(category) {
      began_at = state.amount_at_origin(category)
      <p>
        if category.amount() < began_at {
          "{category.name} frees {dollars(began_at - category.amount())}."
        } else {
          "{category.name} takes {words.sources(state.origin, budget, category)}."
        }
      </p>
      <button class="small" on.click={state.slide_to(category.id, began_at)}>"Put back"</button>
    } else {
      <p class="muted">"Unassigned money is used up before any category gives."</p>
    }
  </div>
}

view Overrun(budget: Budget) {
  <p class="short">
    "The plan costs {dollars(budget.overrun())} more than your pay."
    if budget.spare() == 0 { " Lower a floor or a bill, or open a padlock." }
  </p>
  if budget.spare() > 0 {
    <button class="small" on.click={state.change_budget(it => it.cover_overrun())}>
      "Drain {dollars(min(budget.overrun(), budget.spare()))} in order"
    </button>
  }
}
